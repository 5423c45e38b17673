import ./helpers { code, days_ago, first_file, march, not_received, with_header, small_book }
import ./rulebook { Reason }

fn notices_in(text: Str, book: Rulebook = small_book()) -> List<Notice> {
  read_rows(text).map(row => row.notice(book, march(1)))
}

test "each type of row reads as its notice, and ignores the cells that it doesn't need" {
  expect notices_in(with_header("""
    N1, R-1 ,NEW,2027-02-26,1380.5, "Bikes, Inc." , Ann ,NOT received,2027-03-02
    N2,R-1,refund,2027-02-27,1380,,,99.9,soon
    N3,R-1,escalated,2027-02-28,n/a,,,,2027-03-05
    N4,R-1,decided,2027-03-01,0,,,,soon
    """))
    == [
      :new(Facts {
        merchant: "Bikes, Inc.",
        shopper: "Ann",
        reason: not_received,
        amount: 1_380.50,
        received: days_ago(3),
        reference: code("R-1"),
        answer_due: march(2),
      }),
      :step(StepNotice { step: :refund(1_380.00), day: days_ago(2) }),
      :step(StepNotice { step: :escalate, day: days_ago(1), reply_due: march(5) }),
      :step(StepNotice { step: :decide(0), day: march(1) }),
    ]
}

test "a row is refused for a cell that's blank or bad, or a date that's after today" {
  (line, problem) = each(
    ("N,,refund,2027-03-01,5,,,,", Problem.blank(:reference)),
    ("N,R,chargeback,2027-03-01,5,,,,", :bad(:notice_type)),
    ("N,R,refund,2027-02-30,5,,,,", :bad(:date)),
    ("N,R,refund,3/1/2027,5,,,,", :bad(:date)),
    ("N,R,refund,2027-03-02,5,,,,", :forbidden(:in_the_future)),
    ("N,R,decided,2027-03-01, ,,,,", :blank(:amount)),
    ("N,R,escalated,2027-03-01,,,,,soon", :bad(:due)),
    ("N,R,new,2027-03-01,5,,Cy,13.1,", :blank(:merchant)),
    ("N,R,new,2027-03-01,5,Toys,,13.1,", :blank(:shopper)),
    ("N,R,new,2027-03-01,5,Toys,Cy,13,", :no_reason_fits),
    ("N,R,new,2027-03-01,5,Toys,Cy,13.1,soon", :bad(:due)),
  )
  expect read_rows(with_header(line))[0].notice(small_book(), march(1)) fails found
    and found == problem
}

expect parse_amount("9999999999.99") == 9_999_999_999.99 and parse_amount("007") == 7.00

expect ["1e3", "+5", "-5", ".5", "5.", "1.500", "1,380", "$5", "1.2.3", "10000000000"].all(
  text => parse_amount(text) is none
)

test "a name or a code has to fit just one reason, though it may fit that one twice" {
  var book = small_book()
  reason = copy book.reason(not_received)
  book.save_reason(none, Reason { ..reason, name: "C8", codes: [code("c8"), code("13.1")] })
  expect notices_in(with_header("N,R,new,2027-03-01,5,Toys,Cy,c8,"), book)[0]
    is :new(Facts { reason: 6, .. })
  expect notices_in(
    with_header("N,R,new,2027-03-01,5,Toys,Cy,13.1,"),
    book,
  ) fails Problem.several_reasons_fit
}

test "a file is refused whole if it's malformed, or its header won't do" {
  expect read_rows("notice,reference,date,amount\nN,R,2027-03-01,5") fails BadFile.missing(
    :notice_type
  )
  expect read_rows("") fails BadFile.missing(:notice)
  expect read_rows("notice,reference,type,date,amount,Amount") fails BadFile.repeated(:amount)
  expect read_rows(with_header(`N,R,new,2027-03-01,5,"Toys,Cy,13.1,`)) fails BadFile.malformed(_)
  for line in ["N,R,refund,2027-03-01,1,380,,,,", "N,R,refund,2027-03-01,13"] {
    expect read_rows(with_header(line)) fails BadFile.wrong_cell_count(2)
  }
}

test "a file reads the same as Excel saves it, or with its columns reversed among others" {
  expected = read_rows(first_file)
  expect expected.map(row => row.line) == [2, 3, 4]
  expect read_rows("\u{feff}{first_file.replace("\n", "\r\n")}\r\n,,,,,,,,\r\n") == expected
  expect read_rows("""
    branch, Due ,REASON,shopper,merchant,amount,date,type,reference,notice,branch
    x,,,,,200,2027-02-20,refund,r-1,N3,
    x,2027-03-02,13.1,Ann,"Bikes, Inc.",1000.00,2027-02-26,new,R-1,N1,
    x,,not received,Bo,Rugs,300,2027-02-25,New,R-2,N2,
    """)
    == expected
}

test "five columns are enough, and a row's line counts the blank ones and the breaks in cells" {
  rows = read_rows(
    "\nnotice,reference,type,date,amount\n , \n\"N\n1\",R,refund,2027-03-01,5\nN,R,new,2027-03-01,5"
  )
  expect rows.map(row => row.line) == [4, 6]
  expect rows[0].notice(small_book(), march(1))
    == :step(StepNotice { step: :refund(5.00), day: march(1) })
  expect rows[1].notice(small_book(), march(1)) fails Problem.blank(:merchant)
}

test "no text makes the reader panic" (text: Text, has_header: Bool) {
  _ = notices_in(if has_header { with_header(text) } else { text }) catch _ { return }
}
