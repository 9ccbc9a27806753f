import ../session

pub view Bill() {
  live audience = session.places.sum(place => place.audience)

  <section class="panel bill" aria-label="The bill">
    <header>
      <div>
        <h2>"Campaign total"</h2>
        <p class="total"><strong>{session.cost_of(session.total)}</strong></p>
      </div>
      <div class="working">
        <p>
          "{session.total.with_noun("segment", "segments")} to {@audience.with_noun("phone", "phones")}"
        </p>
        <label>
          "at R$"
          <input
            aria-label="Price of a segment"
            inputmode="decimal"
            value={session.price}
            on.change={session.set_price(value)}
          />
          "a segment"
        </label>
      </div>
    </header>
  </section>
}
