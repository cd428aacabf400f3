// What a clerk writes about where someone else lives.
import calls { Seen }
import time { Date }
import server/backend { Staff, Tx }
import server/private_rows { Private }
import ../share/homes { Home }
import ./access
import ./folders { HomesFile }
import ./state { State }

// `opened` is the home that's being changed, as it was when it was opened, if this isn't a new one.
export mutation save_home(
  staff: Staff,
  edit db: State,
  edit tx: Tx,
  employee_id: Text,
  revision: Seen<Int>,
  opened: Home?,
  home: Home,
) {
  claim if succeeds { db.keeps_limits(old db) and db.keeps_years(old db) }
  claim if succeeds {
    is_home_written(db, old db, employee_id, revision.value, opened?.first, home)
  }

  // The only home that can be lost is the one that the clerk opened.
  claim if succeeds {
    every it in (old db).saved_homes(employee_id).homes.list {
      opened == it or db.saved_homes(employee_id).homes.list.has(it)
    }
  }

  var file = access.homes_for_payroll(db, staff, tx, employee_id)
  file.homes.check_still_there(opened)
  raise_revision(edit file, revision)
  if opened is some(was) { file.homes.remove(was.first) }
  if file.homes.has_one_from(home.first) {
    fail calls.invalid("Another home already begins on that date.")
  }

  file.homes.add(home)
  db.homes.put(employee_id, Private(employee_id, file))
}

export mutation remove_home(
  staff: Staff,
  edit db: State,
  edit tx: Tx,
  employee_id: Text,
  revision: Seen<Int>,
  first: Date,
) {
  claim if succeeds { db.keeps_limits(old db) and db.keeps_years(old db) }
  claim if succeeds {
    is_home_written(db, old db, employee_id, revision.value, first, none)
  }

  var file = access.homes_for_payroll(db, staff, tx, employee_id)
  raise_revision(edit file, revision)
  if not file.homes.has_one_from(first) {
    fail calls.invalid("Someone has moved or removed that home.")
  }

  file.homes.remove(first)
  db.homes.put(employee_id, Private(employee_id, file))
}

// Refuses a screen that has missed a change to her homes, and counts this one.
fn raise_revision(edit file: HomesFile, seen: Seen<Int>) {
  seen.check_unchanged(
    file.revision,
    message: "These homes have changed since this screen showed them. Look them over again.",
  )
  file.revision += 1
}

// ## Only for the proofs

// Whether her homes were at the revision that the clerk saw, and are now at a later one. The one
// from `removed` is gone, `added` is there, and nothing else has changed for her or anyone.
spec fn is_home_written(
  db: State,
  was: State,
  employee_id: Text,
  seen: Int,
  removed: Date?,
  added: Home?,
) -> Bool {
  (file, file_then) = (db.saved_homes(employee_id), was.saved_homes(employee_id))
  seen == file_then.revision
    and file.revision > seen
    and db.keeps_others_homes(was, employee_id)
    and every home: Home {
      file.homes.list.has(home)
        == (added == home or (file_then.homes.list.has(home) and removed != home.first))
    }
}
