{"book":{"kinds":[[1,{"name":"Receipt","minutes":5}],[2,{"name":"3-D Secure record","minutes":10}],[3,{"name":"Address and CVV match","minutes":10}],[4,{"name":"Earlier orders from the device","minutes":35}],[5,{"name":"Carrier tracking","minutes":10}],[6,{"name":"Signed proof of delivery","minutes":30}],[7,{"name":"Messages with the shopper","minutes":25}],[8,{"name":"Product listing as sold","minutes":15}],[9,{"name":"Inspection report","minutes":45}],[10,{"name":"Accepted terms","minutes":15}],[11,{"name":"Usage log","minutes":30}],[12,{"name":"Refund record","minutes":10}],[13,{"name":"Record of the second order","minutes":15}]],"reasons":[[14,{"name":"Fraud, card absent","days_to_answer":20,"days_to_review":30,"days_to_reply":10,"answer_fee":25.00,"arbitration_fee":500.00,"writing_minutes":30,"sets":[[2,1],[3,6,1],[4,1]]}],[15,{"name":"Goods not received","days_to_answer":20,"days_to_review":30,"days_to_reply":10,"answer_fee":15.00,"arbitration_fee":500.00,"writing_minutes":25,"sets":[[5,6],[5,7,1]]}],[16,{"name":"Not as described","days_to_answer":30,"days_to_review":30,"days_to_reply":10,"answer_fee":15.00,"arbitration_fee":500.00,"writing_minutes":45,"sets":[[8,7,1],[8,9]]}],[17,{"name":"Canceled subscription","days_to_answer":20,"days_to_review":30,"days_to_reply":10,"answer_fee":15.00,"arbitration_fee":500.00,"writing_minutes":25,"sets":[[10,11],[10,7,1]]}],[18,{"name":"Credit not processed","days_to_answer":14,"days_to_review":30,"days_to_reply":10,"answer_fee":15.00,"arbitration_fee":500.00,"writing_minutes":20,"sets":[[12,1],[10,7]]}],[19,{"name":"Duplicate charge","days_to_answer":14,"days_to_review":30,"days_to_reply":10,"answer_fee":15.00,"arbitration_fee":500.00,"writing_minutes":15,"sets":[[1,13]]}]],"last_id":19},"disputes":[[1001,{"facts":{"merchant":"Lumen & Oak","shopper":"Theo Marsh","reason":15,"amount":640.00,"received":"2027-01-02"},"standing":{"phase":"decided","since":"2027-02-07","ledger":{"disputed":640.00,"refunded":0.00,"conceded":0.00,"won":640.00,"lost":0.00,"open":0.00}},"history":[{"day":"2027-01-02","step":"gather"},{"day":"2027-01-10","step":"answer","sent":{"exhibits":[{"kind":5,"name":"Carrier tracking","note":""},{"kind":6,"name":"Signed proof of delivery","note":""}]}},{"day":"2027-02-07","step":{"decide":640.00}}],"evidence":{"pieces":[[5,{"status":{"in_hand":"2027-01-02"},"note":""}],[6,{"status":{"in_hand":"2027-01-02"},"note":""}]]},"odds":80,"notes":""}],[1002,{"facts":{"merchant":"Kestrel Travel","shopper":"Ines Duarte","reason":18,"amount":1380.00,"received":"2027-01-09"},"standing":{"phase":"decided","since":"2027-02-17","ledger":{"disputed":1380.00,"refunded":400.00,"conceded":0.00,"won":780.00,"lost":200.00,"open":0.00}},"history":[{"day":"2027-01-09","step":{"refund":400.00}},{"day":"2027-01-09","step":"gather"},{"day":"2027-01-18","step":"answer","sent":{"exhibits":[{"kind":12,"name":"Refund record","note":""},{"kind":1,"name":"Receipt","note":""}]}},{"day":"2027-02-17","step":{"decide":780.00}}],"evidence":{"pieces":[[12,{"status":{"in_hand":"2027-01-09"},"note":""}],[1,{"status":{"in_hand":"2027-01-09"},"note":""}]]},"odds":55,"notes":""}],[1003,{"facts":{"merchant":"Tick & Tide","shopper":"Omar Haddad","reason":14,"amount":455.00,"received":"2027-01-13"},"standing":{"phase":"decided","since":"2027-02-23","ledger":{"disputed":455.00,"refunded":0.00,"conceded":0.00,"won":0.00,"lost":455.00,"open":0.00}},"history":[{"day":"2027-01-13","step":"gather"},{"day":"2027-01-25","step":"answer","sent":{"exhibits":[{"kind":4,"name":"Earlier orders from the device","note":""},{"kind":1,"name":"Receipt","note":""}]}},{"day":"2027-02-23","step":{"decide":0.00}}],"evidence":{"pieces":[[4,{"status":{"in_hand":"2027-01-13"},"note":""}],[1,{"status":{"in_hand":"2027-01-13"},"note":""}]]},"odds":35,"notes":""}],[1004,{"facts":{"merchant":"Brightwell Pianos","shopper":"Greta Lind","reason":16,"amount":3200.00,"received":"2027-01-16"},"standing":{"phase":"in_arbitration","since":"2027-02-20","ledger":{"disputed":3200.00,"refunded":0.00,"conceded":450.00,"won":0.00,"lost":0.00,"open":2750.00}},"history":[{"day":"2027-01-16","step":"gather"},{"day":"2027-01-24","step":{"concede":450.00}},{"day":"2027-01-24","step":"answer","sent":{"exhibits":[{"kind":8,"name":"Product listing as sold","note":""},{"kind":9,"name":"Inspection report","note":""}]}},{"day":"2027-02-14","step":"escalate"},{"day":"2027-02-20","step":"answer","sent":{"exhibits":[{"kind":8,"name":"Product listing as sold","note":""},{"kind":9,"name":"Inspection report","note":""}]}}],"evidence":{"pieces":[[8,{"status":{"in_hand":"2027-01-16"},"note":""}],[9,{"status":{"in_hand":"2027-01-16"},"note":""}]]},"odds":60,"notes":""}],[1005,{"facts":{"merchant":"Hotel Marisol","shopper":"Daniel Okafor","reason":18,"amount":1860.00,"received":"2027-01-25"},"standing":{"phase":"escalated","since":"2027-02-21","ledger":{"disputed":1860.00,"refunded":310.00,"conceded":0.00,"won":0.00,"lost":0.00,"open":1550.00}},"history":[{"day":"2027-01-25","step":{"refund":310.00}},{"day":"2027-01-25","step":"gather"},{"day":"2027-02-02","step":"answer","sent":{"exhibits":[{"kind":10,"name":"Accepted terms","note":""},{"kind":7,"name":"Messages with the shopper","note":""}]}},{"day":"2027-02-21","step":"escalate"}],"evidence":{"pieces":[[10,{"status":{"in_hand":"2027-01-25"},"note":""}],[7,{"status":{"in_hand":"2027-01-25"},"note":""}]]},"odds":70,"notes":""}],[1006,{"facts":{"merchant":"Fellside Boots","shopper":"Maya Chen","reason":15,"amount":238.00,"received":"2027-02-05"},"standing":{"phase":"answered","since":"2027-02-13","ledger":{"disputed":238.00,"refunded":0.00,"conceded":0.00,"won":0.00,"lost":0.00,"open":238.00}},"history":[{"day":"2027-02-05","step":"gather"},{"day":"2027-02-13","step":"answer","sent":{"exhibits":[{"kind":5,"name":"Carrier tracking","note":""},{"kind":6,"name":"Signed proof of delivery","note":""}]}}],"evidence":{"pieces":[[5,{"status":{"in_hand":"2027-02-05"},"note":""}],[6,{"status":{"in_hand":"2027-02-05"},"note":""}]]},"odds":85,"notes":""}],[1007,{"facts":{"merchant":"Parlo Languages","shopper":"Sam Whitlock","reason":17,"amount":349.00,"received":"2027-02-08"},"standing":{"phase":"answered","since":"2027-02-24","ledger":{"disputed":349.00,"refunded":0.00,"conceded":49.00,"won":0.00,"lost":0.00,"open":300.00}},"history":[{"day":"2027-02-08","step":"gather"},{"day":"2027-02-24","step":{"concede":49.00}},{"day":"2027-02-24","step":"answer","sent":{"exhibits":[{"kind":10,"name":"Accepted terms","note":""},{"kind":11,"name":"Usage log","note":""}]}}],"evidence":{"pieces":[[10,{"status":{"in_hand":"2027-02-08"},"note":""}],[11,{"status":{"in_hand":"2027-02-08"},"note":""}]]},"odds":65,"notes":""}],[1008,{"facts":{"merchant":"Ember Coffee Gear","shopper":"Priya Nair","reason":15,"amount":289.00,"received":"2027-02-09"},"standing":{"phase":"gathering","since":"2027-02-09","ledger":{"disputed":289.00,"refunded":0.00,"conceded":0.00,"won":0.00,"lost":0.00,"open":289.00}},"history":[{"day":"2027-02-09","step":"gather"}],"evidence":{"pieces":[[5,{"status":{"in_hand":"2027-02-09"},"note":""}]]},"odds":80,"notes":""}],[1009,{"facts":{"merchant":"Northgate Cycles","shopper":"Luis Romero","reason":14,"amount":2450.00,"received":"2027-02-12"},"standing":{"phase":"gathering","since":"2027-02-12","ledger":{"disputed":2450.00,"refunded":0.00,"conceded":0.00,"won":0.00,"lost":0.00,"open":2450.00}},"history":[{"day":"2027-02-12","step":"gather"}],"evidence":{"pieces":[[1,{"status":{"in_hand":"2027-02-12"},"note":""}],[2,{"status":"unavailable","note":""}],[3,{"status":{"in_hand":"2027-02-12"},"note":""}]]},"odds":65,"notes":""}],[1010,{"facts":{"merchant":"Encore Tickets","shopper":"Hana Sato","reason":19,"amount":412.50,"received":"2027-02-20"},"standing":{"phase":"received","since":"2027-02-20","ledger":{"disputed":412.50,"refunded":0.00,"conceded":0.00,"won":0.00,"lost":0.00,"open":412.50}},"history":[],"evidence":{"pieces":[]},"odds":90,"notes":""}],[1011,{"facts":{"merchant":"Pulse Fitness","shopper":"Noah Berg","reason":17,"amount":29.99,"received":"2027-02-17"},"standing":{"phase":"received","since":"2027-02-17","ledger":{"disputed":29.99,"refunded":0.00,"conceded":0.00,"won":0.00,"lost":0.00,"open":29.99}},"history":[],"evidence":{"pieces":[]},"odds":40,"notes":""}],[1012,{"facts":{"merchant":"Alder Furniture","shopper":"Ruth Adeyemi","reason":16,"amount":1740.00,"received":"2027-02-10"},"standing":{"phase":"gathering","since":"2027-02-10","ledger":{"disputed":1740.00,"refunded":240.00,"conceded":0.00,"won":0.00,"lost":0.00,"open":1500.00}},"history":[{"day":"2027-02-10","step":{"refund":240.00}},{"day":"2027-02-10","step":"gather"}],"evidence":{"pieces":[[1,{"status":{"in_hand":"2027-02-10"},"note":""}]]},"odds":55,"notes":""}],[1013,{"facts":{"merchant":"Halide Cameras","shopper":"Felix Novak","reason":15,"amount":1125.00,"received":"2027-02-21"},"standing":{"phase":"gathering","since":"2027-02-21","chase_on":"2027-03-04","ledger":{"disputed":1125.00,"refunded":0.00,"conceded":0.00,"won":0.00,"lost":0.00,"open":1125.00}},"history":[{"day":"2027-02-21","step":"gather"},{"day":"2027-02-28","step":{"ask_merchant":"2027-03-04"}}],"evidence":{"pieces":[[5,{"status":{"in_hand":"2027-02-21"},"note":""}]]},"odds":70,"notes":""}],[1014,{"facts":{"merchant":"Skylark Drones","shopper":"Amara Diallo","reason":14,"amount":899.00,"received":"2027-02-27"},"standing":{"phase":"received","since":"2027-02-27","ledger":{"disputed":899.00,"refunded":0.00,"conceded":0.00,"won":0.00,"lost":0.00,"open":899.00}},"history":[],"evidence":{"pieces":[]},"odds":45,"notes":""}],[1015,{"facts":{"merchant":"Quillpad","shopper":"Jonas Weber","reason":17,"amount":576.00,"received":"2027-02-28"},"standing":{"phase":"received","since":"2027-02-28","ledger":{"disputed":576.00,"refunded":0.00,"conceded":0.00,"won":0.00,"lost":0.00,"open":576.00}},"history":[],"evidence":{"pieces":[]},"odds":60,"notes":""}],[1016,{"facts":{"merchant":"Tabriz Rug House","shopper":"Clara Moretti","reason":16,"amount":980.00,"received":"2027-03-01"},"standing":{"phase":"received","since":"2027-03-01","ledger":{"disputed":980.00,"refunded":0.00,"conceded":0.00,"won":0.00,"lost":0.00,"open":980.00}},"history":[],"evidence":{"pieces":[]},"odds":50,"notes":""}]],"hours":{"usual":[240,240,240,240,240,0,0]},"samples":[1001,1002,1003,1004,1005,1006,1007,1008,1009,1010,1011,1012,1013,1014,1015,1016],"last_id":1016}
