// What the comparison page shows, all of which is in its address.
import markup
import server/http
import ../comparison { Order, Selection }

pub table Kind | title: Str {
  runs         | "Runs"
  designs      | "Designs"
}

// Only runs have a choice of `order`.
pub data View { kind: Kind = :runs, sweep: List<Text> = [], order: Order = :newest }
pub View is http.Query { kind as "view" }

pub fn View.selection(self) -> Selection { Selection { sweep: @sweep, order: @order } }

pub fn View.address(self, offset: Int = 0) -> Text {
  start = match @kind {
    :runs => "/?order={@order.name}"
    :designs => "/?view=designs"
  }

  start + @sweep_query() + if offset > 0 { "&offset={offset}" } else { "" }
}

pub fn View.csv_address(self) -> Text {
  match @kind {
    :runs => "/runs.csv?order={@order.name}{@sweep_query()}"
    :designs => "/designs.csv?{@sweep_query().trim_prefix("&")}"
  }
}

fn View.sweep_query(self) -> Text { @sweep.map(id => "&sweep={id.percent_encode()}").join("") }

// The address of this view for one sweep alone.
pub fn View.address_of(self, sweep: Str) -> Text {
  match @kind {
    :runs => "/?sweep={sweep}"
    :designs => View { ..self, sweep: [sweep] }.address()
  }
}

// These are outside the results, so a refresh leaves them alone.
pub fn View.controls(self) -> Html {
  "<nav class='views'>{Kind.all.map(kind => @link_to(kind))}</nav>"
}

fn View.link_to(self, kind: Kind) -> Html {
  "<a href='{View { ..self, kind }.address()}' aria-current='{kind == @kind}'>{kind.title}</a>"
}
