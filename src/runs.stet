// Puts runs side by side, with their collision rates.
import csv
import json { Json }
import server/http
import ./access { Viewer }
import ./chosen
import ./rates { Rates }
import ./state { Run, State }

pub type Order = newest | collision_rate | busy_collision_rate

// Which of a designer's sweeps to compare. If it names none, that's all of them.
pub data Selection is http.Query { sweep: List<Text> = [], order: Order = :newest }

// One run. It has no counts or rates until it has finished.
pub data RunLine {
  sweep: Text,
  position: Int,
  nodes: Int,
  slots_per_frame: Int,
  backoff_min: Int,
  backoff_max: Int,
  frames: Int,
  seed: Int,
  successes: Int?,
  collisions: Int?,
  idle: Int?,
  collision_rate: F64?,
  busy_collision_rate: F64?,
}

pub RunLine is Json { writes_null = true }
pub RunLine is csv.Csv

// Rates go from lowest to highest, and runs that have none come last. Runs that tie stay as they
// are in `:newest`, which has the latest sweep first and each sweep's runs in the order they were
// given.
pub fn list(state: State, viewer: Viewer, selection: Selection) -> List<RunLine> {
  var lines = chosen.map_runs(state, viewer, selection.sweep, line_for)
  match selection.order {
    :newest => {}
    :collision_rate => lines.sort_by(line => line.collision_rate else F64.infinity())
    :busy_collision_rate => lines.sort_by(line => line.busy_collision_rate else F64.infinity())
  }

  lines
}

fn line_for(sweep: Str, position: Int, run: Run) -> RunLine {
  Run { config, counts } = run
  rates = counts.map(found => Rates(found.successes, found.collisions, found.idle))
  RunLine {
    sweep,
    position,
    nodes: config.nodes,
    slots_per_frame: config.slots_per_frame,
    backoff_min: config.backoff_min,
    backoff_max: config.backoff_max,
    frames: config.frames,
    seed: config.seed,
    successes: counts?.successes,
    collisions: counts?.collisions,
    idle: counts?.idle,
    collision_rate: rates?.collision_rate,
    busy_collision_rate: rates?.busy_collision_rate,
  }
}
