// These tests break each rule on purpose. No request does, so nothing else would notice if one were
// weakened.
import ./hours { hour }
import ./kit { Span }
import ./pieces { Extent }

// It's at revision 1, and its one byte is withheld if it's approved before hour 1.
fn kit_approved_at(number: Int) -> Kit {
  var kit = Kit()
  kit.replace(
    Span { version: 0, from: 0, to: 0 },
    Extent { upload: UploadId(0), start: 0, size: 1 },
  )
  kit.mark(Span { version: 1, from: 0, to: 1 }, hour(1), hour(0))
  kit.approve(2, [0; 32], hour(number))
  kit
}

fn is_allowed(kit: Kit, change: fn(edit State)) -> Bool {
  var before = State {}
  before.kits.insert("kit", kit)
  var after = copy before, tx = saved_state.fake_tx("", hour(0))
  change(edit after)
  saved_state.run_rules(before, after, edit tx)
  tx.broken_rule is none
}

test "a kit can't be removed, or put back as it was" {
  earlier = kit_approved_at(0)
  var later = copy earlier
  if each(true, false) {
    later.release(hour(1))
  } else {
    later.unmark(Span { version: 3, from: 0, to: 1 })
  }

  expect is_allowed(earlier, state => state.kits.put("kit", later))
  expect not is_allowed(later, state => state.kits.put("kit", earlier))
  expect not is_allowed(later, state => _ = state.kits.remove("kit"))
}

test "an office can't be recorded as having assembled an old edition, or one with holes" {
  whole = kit_approved_at(1)
  var done = Progress(), corrected = copy whole
  done.report_assembled(whole, 1, [0; 32])
  corrected.approve(3, [0; 32], hour(1))
  (kit, expected) = each((whole, true), (corrected, false), (kit_approved_at(0), false))
  expect is_allowed(kit, state => state.progress.put(("kit", "oslo"), done)) == expected
}

test "a server holds 10,000 kits and no more" {
  var state = State {}
  for number in 0..10_000 { state.create_kit("kit-{number}") }
  expect state.create_kit("another") fails :full
}
