// The offers, as a list.
import icons { Icon }
import ../document
import ./offering { letters }
import ./ranking { Offer }
import ./sentences { outlook, proposal }

pub view OfferList() {
  if not offering.is_open {
    <button
      class="primary suggest"
      on.click={
        offering.open()
        Window.focus("offers")
      }
    >
      <Icon name={icons.lightbulb}/>"Suggest a fix"
    </button>
    return
  }

  <div class="offers" id="offers" tabindex="-1">
    <header>
      <h3>"Clear of every door and window"</h3>
      <button class="ghost small icon" aria-label="Close suggestions" on.click={offering.close()}>
        <Icon name={icons.x}/>
      </button>
    </header>
    if offering.offers is some(offers) {
      for i, offer in offers key i { <OfferRow offer={offer} index={i}/> }
      if offers.is_empty() {
        <p>
          "No place was found where one downspout helps. Try a larger gutter, a drain, or moving a high point."
        </p>
      }
    } else {
      <p class="muted"><span class="spinner"></span>" Trying places along the eaves…"</p>
    }
  </div>
}

view OfferRow(offer: Offer, index: Size) {
  <div class="offer">
    <span class="letter">{letters[index]}</span>
    <div>
      <strong>{proposal(document.saved, offer)}</strong>
      <small>{outlook(document.storm, document.problems, offer)}</small>
    </div>
    <button
      class="small"
      aria-label="Use suggestion {letters[index]}"
      on.click={offering.accept(index)}
    >
      "Use"
    </button>
  </div>
}
