// The routes by which caretakers say that pipes were shut.
import json { Json }
import sql { Row }
import server/db { Tx }
import server/http { Created }
import server/row
import server/verbs { Verbs }
import ./access { Caretaker }
import ./api { Added, Paging }
import ./loading
import ./pipe_entries
import ./shutoff_rows { ShutoffRow }
import ./shutoffs { Shutoff }

pub fn add_routes(edit router: http.Router<Text>) {
  router.query("GET /buildings/:building/shutoffs", list_shutoffs)
  router.change("DELETE /buildings/:building/shutoffs/:id", remove_shutoff)

  // One shutoff can cover every reading that a building has.
  router.with(loading.limits, group => {
    group.change("POST /buildings/:building/shutoffs", add_shutoff)
    group.change("PUT /buildings/:building/shutoffs/:id", correct_shutoff)
  })
}

pub data Shutoffs is Json { items: List<Shutoff>, next: Text? }

fn list_shutoffs(caretaker: Caretaker, edit tx: Tx, paging: Paging) -> Shutoffs {
  page =
    tx.page<ShutoffRow>(shutoff_rows.all(caretaker.records()), "dated desc, id desc", paging.page())
  Shutoffs { items: page.items.map(each => each.shutoff()), next: page.next }
}

data NewShutoff is Json { pipe_ids: List<Int>, from: Text?, until: Text? }

fn NewShutoff.shutoff(self, id: Int) -> Shutoff {
  if @pipe_ids.is_empty() { fail api.invalid("pipe_ids", "must name a pipe") }
  from = @from.map(text => api.entry_time(text, "from"))
  until = @until.map(text => api.entry_time(text, "until"))
  if from is none and until is none { fail api.invalid("from", "is needed if there's no until") }
  if from is some(closed) and until is some(opened) and opened.earliest <= closed.latest {
    fail api.invalid("until", "leaves no time in which the pipes were surely shut")
  }

  Shutoff { id, pipe_ids: Set.of(@pipe_ids).keys(), from, until }
}

fn add_shutoff(caretaker: Caretaker, edit tx: Tx, new: NewShutoff) -> Created<Added> {
  shutoff = new.shutoff(id: 0)
  check_room(caretaker, edit tx, shutoff)
  Shutoff { from, until, .. } = shutoff
  added = row.required(tx.execute_one<Added>("""
    insert into {caretaker.shutoffs()} (from_earliest, from_latest, until_earliest, until_latest)
    values ({from?.earliest}, {from?.latest}, {until?.earliest}, {until?.latest}) returning id
    """))
  shut_pipes(caretaker, edit tx, Shutoff { ..shutoff, id: added.id })
  Created(added)
}

fn correct_shutoff(caretaker: Caretaker, edit tx: Tx, id: Int, new: NewShutoff) {
  _ = shutoff_rows.find(edit tx, caretaker.records(), id)
  shutoff = new.shutoff(id)
  check_room(caretaker, edit tx, shutoff)
  Shutoff { from, until, .. } = shutoff
  tx.must_change("""
    update {caretaker.shutoffs()}
    set from_earliest = {from?.earliest}, from_latest = {from?.latest},
      until_earliest = {until?.earliest}, until_latest = {until?.latest}
    where id = {id}
    """)
  tx.execute("delete from {caretaker.shut_pipes()} where shutoff_id = {id}")
  shut_pipes(caretaker, edit tx, shutoff)
}

fn remove_shutoff(caretaker: Caretaker, edit tx: Tx, id: Int) {
  tx.must_change("delete from {caretaker.shutoffs()} where id = {id}")
}

fn check_room(caretaker: Caretaker, edit tx: Tx, shutoff: Shutoff) {
  month = api.month_of(shutoff.from else shutoff.until else panic("a shutoff has one of its times"))
  api.check_room(
    edit tx,
    """
      select count(*) from {caretaker.shutoffs()}
      where dated >= {month.earliest} and dated < {month.latest} and id <> {shutoff.id}
      """,
    api.max_shutoffs_a_month,
  )
}

data ShutPipe is Row { shutoff_id: Int, pipe_id: Int }

// A foreign key refuses a pipe that isn't the building's.
fn shut_pipes(caretaker: Caretaker, edit tx: Tx, shutoff: Shutoff) {
  rows = shutoff.pipe_ids.map(pipe_id => ShutPipe { shutoff_id: shutoff.id, pipe_id })
  _ = tx.insert_all(caretaker.shut_pipes(), rows)
  for pipe_id in shutoff.pipe_ids {
    pipe_entries.check_stood_still(edit tx, caretaker.records(), pipe_id, shutoff.surely_shut())
  }
}
