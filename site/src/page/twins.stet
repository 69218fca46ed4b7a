// The two crates that are being followed. Each stripe is as wide as the life that its hour used, so
// the stripes and what's left always fill the bar between them.
import ../rules/crate { Crate }
import ./session
import ./swatches { Swatch }
import ./words

pub view Twins() {
  // This is worked out by itself, so that the pair isn't looked up afresh whenever the needle
  // moves.
  live shown = session.world.shown()
  live twins = @shown.pair(session.world.trade.stock, session.world.blanket)

  first = @twins.first() else return

  <section class="twins">
    <h2>
      "Picked together"<small>"at {first.farm.title}, {words.moment(first.picked_at)}"</small>
    </h2>
    for k, crate in @twins key k {
      fate = words.fate(crate, session.world.is_sold(crate), session.world.trade.outlook(crate))
      <Record crate={crate} fate={fate} is_twin={k == 1}/>
    }
  </section>
}

view Record(crate: Crate, fate: Str, is_twin: Bool) {
  <div class="record" class.twin={is_twin}>
    <p><b>"Crate {crate.id + 1}"</b><span>{fate}</span></p>
    <div class="bar" role="img" aria-label={crate.stripes.size.with_noun("stripe", "stripes")}>
      for k, stripe in crate.stripes key k {
        <Swatch band={stripe.band} style.width="{F64(stripe.band.rate) / 10.0}%"/>
      }
      <span class="life"></span>
    </div>
    <strong>{words.percent(crate.freshness)}</strong>
  </div>
}
