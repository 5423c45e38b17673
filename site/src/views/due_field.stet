// The field for a response's due date, which may be left blank.
import time { Date }

pub view DueField(label: Str, edit due: Date?, is_sent: Bool = false) {
  <label>
    <span>
      {label} <span class="muted">
        if is_sent { " (already sent)" } else { " (optional)" }
      </span>
    </span>
    <input type="date" aria-label={label} disabled={is_sent} value={edit @due}/>
  </label>
}
