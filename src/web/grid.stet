// The form for a new sweep. Each field takes a list of values, and every combination is run.
import error
import markup
import server/http
import ../configuration { Backoff, Config, Frames, Nodes, Slots }
import ../sweeps { Configs, max_runs_per_sweep }
import ./view { View }

pub data Grid is http.Form { nodes: Text, slots: Text, windows: Text, frames: Text, seeds: Text }

pub const example = Grid {
  nodes: "10",
  slots: "16 32",
  windows: "0-7 0-15",
  frames: "10000",
  seeds: "1..3",
}

pub fn Grid.form(self, view: View) -> Html {
  """
    <h2>New sweep</h2>
    <form class="fields" method="post" action="{view.run_action()}">
      <label>Nodes <input name="nodes" value="{@nodes}" required></label>
      <label>Slots per frame <input name="slots" value="{@slots}" required></label>
      <label>Backoff windows <input name="windows" value="{@windows}" required></label>
      <label>Frames <input name="frames" value="{@frames}" required></label>
      <label>Seeds <input name="seeds" value="{@seeds}" required></label>
      <button>Run</button>
    </form>
    <p>Put spaces between values, and every combination is run. <code>1..3</code> stands for
      <code>1 2 3</code>, and <code>0-7</code> is one window that includes both of its ends.</p>
    """
}

// Fails with a 400 that says which field is wrong.
pub fn Grid.configs(self) -> Configs {
  node_counts = numbers(@nodes, n => Nodes.of(n))
    else fail error.bad_request("Nodes must be numbers from 1 to 65535.")
  slot_counts = numbers(@slots, n => Slots.of(n))
    else fail error.bad_request("Slots per frame must be numbers from 1 to 65535.")
  windows = backoff_windows(@windows) else fail error.bad_request(
    "Backoff windows must be like 0-15, from 0 to 1000000000, low end first."
  )
  frame_counts = numbers(@frames, n => Frames.of(n))
    else fail error.bad_request("Frames must be numbers from 1 to 1000000000.")
  seeds = numbers(@seeds, n => some(n)) else fail error.bad_request("Seeds must be whole numbers.")

  var configs = List<Config>()
  for nodes in node_counts {
    for slots_per_frame in slot_counts {
      for (backoff_min, backoff_max) in windows {
        for frames in frame_counts {
          for seed in seeds {
            if configs.size == max_runs_per_sweep { fail too_many() }
            configs.push(Config { nodes, slots_per_frame, backoff_min, backoff_max, frames, seed })
          }
        }
      }
    }
  }

  configs
}

fn too_many() -> error.Error {
  error.bad_request("A sweep can have at most {max_runs_per_sweep} runs.")
}

// A comma may follow a value, but doesn't separate two, or 1,500 would be read as 1 and 500.
fn words(field: Str) -> List<Str> { field.words().map(word => word.trim_suffix(",")) }

// Returns none if there are no values, or if one isn't a number that `checked` accepts.
fn numbers<T>(field: Str, checked: fn(Int) -> T?) -> List<T>? {
  var values = List<T>()
  for word in words(field) {
    (start, end) = word.cut_text("..")
    (first, last) = (try start.to_int(), try (end else start).to_int())
    if first > last { return none }
    for number in first..=last {
      if values.size == max_runs_per_sweep { fail too_many() }
      values.push(try checked(number))
    }
  }

  if values.is_empty() { none } else { values }
}

// A lone number is a window of one value.
fn backoff_windows(field: Str) -> List<(Backoff, Backoff)>? {
  var windows = List<(Backoff, Backoff)>()
  for word in words(field) {
    (start, end) = word.cut('-')
    low = try Backoff.of(try start.to_int())
    high = try Backoff.of(try (end else start).to_int())
    if low > high { return none }
    windows.push((low, high))
  }

  if windows.is_empty() { none } else { windows }
}
