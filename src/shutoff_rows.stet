// How shutoffs are stored, and the queries that read them.
import error
import sql { Row }
import server/db { Tx }
import ./access { Records }
import ./shutoffs { ShutTimes, Shutoff }
import ./spans { Span }

// A shutoff's columns, with its pipes. It's listed, and put in its month, by `dated`.
pub data ShutoffRow {
  id: Int,
  pipe_ids: List<Int>,
  from_earliest: Moment?,
  from_latest: Moment?,
  until_earliest: Moment?,
  until_latest: Moment?,
  dated: Moment,
}

pub ShutoffRow is Row

pub fn ShutoffRow.shutoff(self) -> Shutoff {
  Shutoff {
    id: @id,
    pipe_ids: @pipe_ids,
    from: span_of(@from_earliest, @from_latest),
    until: span_of(@until_earliest, @until_latest),
  }
}

fn span_of(earliest: Moment?, latest: Moment?) -> Span? {
  Span { earliest: try earliest, latest: try latest }
}

pub fn all(records: Records) -> sql.Rows<ShutoffRow> {
  """
    select s.*,
      array(select p.pipe_id from {records.shut_pipes()} p where p.shutoff_id = s.id order by 1) as pipe_ids
    from {records.shutoffs()} s
    """
}

pub fn find(edit tx: Tx, records: Records, id: Int) -> Shutoff {
  error.found(tx.find<ShutoffRow>(all(records), id)).shutoff()
}

// Returns those that were surely shut at some moment in `during`, in order of time.
pub fn load(edit tx: Tx, records: Records, during: Span) -> List<Shutoff> {
  rows = all(records).where("""
    (from_latest is null or from_latest <= {during.latest})
      and (until_earliest is null or until_earliest >= {during.earliest})
    """)
  tx.all<ShutoffRow>("select * from {rows} order by dated, id").map(each => each.shutoff())
}

pub fn shut_times(edit tx: Tx, records: Records, pipe_id: Int) -> ShutTimes {
  rows = tx.all<ShutoffRow>("""
    select s.*, array[p.pipe_id] as pipe_ids
    from {records.shut_pipes()} p join {records.shutoffs()} s on s.id = p.shutoff_id
    where p.pipe_id = {pipe_id}
    """)
  ShutTimes(rows.map(each => each.shutoff().surely_shut()))
}
