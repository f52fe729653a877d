// What the comparison page shows, all of which is in its address.
import error
import markup
import server/http
import ../designs { Ceiling }
import ../runs { Order, Selection }
import ./percent

pub table Kind | title: Str {
  runs         | "Runs"
  designs      | "Designs"
}

// `order` is only for runs. `ceiling` is only for designs, and is a percentage as it was typed.
pub data View {
  kind: Kind = :runs,
  sweep: List<Text> = [],
  order: Order = :newest,
  ceiling: Text = "",
}

pub View is http.Query { kind as "view" }

pub fn View.selection(self) -> Selection { Selection { sweep: @sweep, order: @order } }

// Fails with a 400 that says what to type. This is the only way to the rate, so it's always the one
// that the page shows.
pub fn View.ceiling_rate(self) -> Ceiling? {
  if @kind is :runs or @ceiling.is_blank() { return none }
  rate = percent.read_ceiling(@ceiling) else fail error.bad_request(
    "The ceiling must be a percentage from 0 to 100, or blank for none."
  )

  rate
}

pub fn View.address(self, offset: Int = 0) -> Text {
  start: Href = match @kind {
    :runs => "/?order={@order.name}"
    :designs => @remembered_in("/")
  }

  paging: List<Text> = if offset > 0 { ["offset={offset}"] } else { [] }
  (["{start}"] + @sweep_parameters() + paging).join("&")
}

pub fn View.csv_address(self) -> Text {
  options: List<Text> = match (@kind, @ceiling_rate()) {
    (:runs, _) => ["order={@order.name}"]
    (:designs, some(rate)) => ["max_busy_collision_rate={rate}"]
    (:designs, none) => []
  }

  "/{@kind.name}.csv?{(options + @sweep_parameters()).join("&")}"
}

fn View.sweep_parameters(self) -> List<Text> { @sweep.map(id => "sweep={id.percent_encode()}") }

pub fn View.run_action(self) -> Href { @remembered_in("/forms/sweeps") }

pub fn View.delete_action(self, sweep: Str) -> Href {
  @remembered_in("/forms/sweeps/{sweep}/delete")
}

// Where a designer goes once they've run or deleted a sweep. It shows all of their sweeps.
pub fn View.after_form(self) -> Href { @remembered_in("/") }

// Adds to a path what it takes to come back to this kind of view, with its ceiling.
fn View.remembered_in(self, path: Href) -> Href {
  match @kind {
    :runs => path
    :designs => "{path}?view=designs&ceiling={@ceiling}"
  }
}

// The address of this view for one sweep alone.
pub fn View.address_of(self, sweep: Str) -> Text {
  match @kind {
    :runs => "/?sweep={sweep}"
    :designs => View { ..self, sweep: [sweep] }.address()
  }
}

// These are outside the results, so a refresh never disturbs a ceiling that's being typed.
pub fn View.controls(self) -> Html {
  form: Html = if @kind is :designs { @ceiling_form() } else { "" }
  "<nav class='views'>{Kind.all.map(kind => @link_to(kind))}</nav>{form}"
}

fn View.ceiling_form(self) -> Html {
  chosen: List<Html> = @sweep.map(id => hidden_sweep(id))
  """
    <form class="fields" method="get" action="/">
      <input type="hidden" name="view" value="designs">{chosen}
      <label>Ceiling on collisions, as a % of busy slots
        <input name="ceiling" value="{@ceiling}" inputmode="decimal" placeholder="None"></label>
      <button>Apply</button>
    </form>
    """
}

fn hidden_sweep(id: Str) -> Html { "<input type='hidden' name='sweep' value='{id}'>" }

fn View.link_to(self, kind: Kind) -> Html {
  "<a href='{View { ..self, kind }.address()}' aria-current='{kind == @kind}'>{kind.title}</a>"
}
