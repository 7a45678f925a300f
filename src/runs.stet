// What's saved about each run. A run is one pair of sequence files, and the shards made from them.
import server/rules
import server/saved_state
import server/store
import ./pairing { LookAhead }
import ./shards { ShardCount }

const max_runs = 1_000_000

// A name is also a folder's name, so it's kept to lower case for disks that ignore case.
pub type Name = Text where is_name(it)

fn is_name(text: Str) -> Bool {
  1 <= text.size <= 100 and text.bytes.all(c => c is 'a'..='z' | '0'..='9' | '-' | '_')
}

pub data Settings { shard_count: ShardCount, look_ahead: LookAhead }

pub data Run { settings: Settings }

pub type State { runs: store.Table<Name, Run> = store.Table(max_rows: max_runs) }

pub State is store.Tables

pub const database = saved_state.Database<State>.new()

pub State is saved_state.Stored {
  fn rules(before: State, after: State, edit tx: saved_state.Tx) {
    settings_are_fixed = after.runs.all_changes(
      before.runs,
      (_, was, now) => was is none or was?.settings == now?.settings,
    )
    tx.guard_rule("a run keeps its settings", settings_are_fixed)
  }
}

// Returns false if the name is taken by a run with other settings. Repeating a call is harmless, so
// that both of a run's senders can make it.
pub fn create(name: Name, settings: Settings) -> Bool {
  database.change(rules.no_caller(), (state, _) => {
    if state.runs.get(name) is some(run) { return run.settings == settings }
    state.runs.insert(name, Run { settings })
    true
  })
}
