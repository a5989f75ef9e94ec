import widgets/toasts
import widgets/tooltips
import ./desk
import ./entries
import ./keys
import ./views/answer { Answer }
import ./views/editor { Editor }
import ./views/method { Method }
import ./views/nearest_first { NearestFirst }
import ./views/real_dispatch { RealDispatch }
import ./views/what_if { WhatIf }

// With more orders than this, a table needs the page's whole width.
const max_orders_beside_panel = 7

view Page() {
  <main
    class.many-orders={desk.times.orders > max_orders_beside_panel}
    on.keydown={keys.press(event)}
    on.mount={entries.finish_at_presses()}
  >
    <header class="masthead">
      <p class="eyebrow">"Pairing couriers with orders"</p>
      <h1>"Why didn't the nearest courier come?"</h1>
      <p class="lede">
        "The quickest ride for one customer can be a long wait for another. The Hungarian method "
        "serves as many orders as possible, in the fewest minutes overall."
      </p>
    </header>
    <Chapter number={1} title="Enter the minutes, and pick who's asking">
      <div class="two-panels"><Editor/><Answer/></div>
    </Chapter>
    <Chapter id="method" number={2} title="Watch the method find the pairs"><Method/></Chapter>
    <Chapter id="force" number={3} title="Force one pairing, and see who waits longer">
      <WhatIf/>
    </Chapter>
    <Chapter id="nearest" number={4} title="Compare with nearest-first dispatch">
      <NearestFirst/>
    </Chapter>
    <Chapter id="real" number={5} title="Compare with the real dispatch"><RealDispatch/></Chapter>
    <toasts.ToastList/>
    <tooltips.Tooltips/>
  </main>
}

view Chapter(number: Int, title: Str, children: view(), ...section) {
  <section class="chapter" ...>
    <h2><span class="chapter-number">"{number}"</span>{title}</h2>
    children()
  </section>
}
