// One settlement: how far it has come, what's to be done next, and the two shelves.
import icons { Icon }
import ../../share/line
import ../../share/seat { Seat }
import ../../share/volumes
import ../../src/settlements { ShownSettlement }
import ./correspondence { Correspondence }
import ./finisher_list { FinisherList, finisher_caveat }
import ./handover_panels { EndedPanel, HandoverPanel }
import ./history { History }
import ./invitation_panel { InvitationPanel }
import ./layout { Shell }
import ./next_step { NextStep }
import ./own_shelf { Remarks }
import ./price_panels { ChoosingPanel, PricingPanel }
import ./referral_panel { ReferralPanel }
import ./shelf { Shelf }
import ./wording { cloth_of, is_partial, is_recounted, near_seat, party, partner_name, subject }

view SettlementScreen(id: Text) at "/settlements/{id}" in Shell {
  live shown = await Server.settlements.one(id)

  <title>"Settling {@shown.citation.title}"</title>
  <header>
    <hgroup>
      <p class="eyebrow">
        match (@shown.seat, is_partial(@shown)) {
          (none, false) => "{@shown.namer.name}'s settlement"
          (none, true) => "{@shown.namer.name}'s partial settlement"
          (_, false) => "Settlement"
          (_, true) => "Partial settlement"
        }
        " with {partner_name(@shown)}"
      </p>
      <h1><a href="/works/{@shown.cataloged.id}">{@shown.citation.title}</a></h1>
      <p>{@shown.citation.edition}</p>
    </hgroup>
  </header>
  if @shown.has_partner_left { <Departure shown={@shown}/> }
  <PartnerAddress shown={@shown}/>
  <Gaps shown={@shown}/>
  <CatalogChanges shown={@shown}/>
  <Progress shown={@shown}/>
  <article class="card stack panel" key={@shown.stage}>
    match @shown.stage {
      :invited => <InvitationPanel shown={@shown}/>
      :pricing => <PricingPanel shown={@shown}/>
      :choosing => <ChoosingPanel shown={@shown}/>
      :handover => <HandoverPanel shown={@shown}/>
      :ended => <EndedPanel shown={@shown}/>
    }
  </article>
  if is_partial(@shown)
      and @shown.ending?.outcome == :completed
      and @shown.deal?.buyer == @shown.seat {
    <NextStep work={@shown.cataloged}/>
  }
  <ReferralPanel shown={@shown}/>
  <section class="stack">
    <h2>"The shelves, as they were at the invitation"</h2>
    for seat in [near_seat(@shown), near_seat(@shown).other()] key seat {
      <PartyShelf shown={@shown} seat={seat}/>
    }
  </section>
  <div class="columns">
    if @shown.seat is not none { <Correspondence shown={@shown}/> }
    <History shown={@shown}/>
  </div>
}

view Departure(shown: ShownSettlement) {
  <p class="alert warning departure">
    "{partner_name(shown)} has left the board, and can't sign in or read messages. Don't send them money or books."
    if shown.moves.has(:call_off) {
      " You can call this off, below."
    } else if shown.moves.has(:ask_for_help) {
      " You can ask a librarian for help, below."
    } else {
      " A librarian has been asked for help."
    }
  </p>
}

view PartnerAddress(shown: ShownSettlement) {
  address = shown.partner_address else return

  <p class="partner">
    "Your partner's email address is "
    <strong><bdi class="address">{address}</bdi></strong>
    "."
    if address.bytes.any(byte => byte >= 0x80) {
      " It has letters other than a to z, which can be made to look like someone else's."
    }
    if shown.moves.has(:call_off) {
      " If that isn't who you expected, call this off before the price is named."
    }
  </p>
}

view Gaps(shown: ShownSettlement) {
  if is_partial(shown) {
    <aside class="card stack unfinished" aria-label="Gaps">
      <p class="gaps">
        "This settlement is partial. Of the {shown.agreed_count} volumes, it leaves the buyer without "
        <strong>{volumes.describe(shown.gaps)}</strong>
        "."
      </p>
      if shown.finishers is some(finishers) {
        <FinisherList finishers={finishers}/>
        if not finishers.names.is_empty() { <p class="muted">{finisher_caveat}</p> }
      }
    </aside>
  }
}

// How the catalog now differs from what was agreed.
view CatalogChanges(shown: ShownSettlement) {
  (title, edition) = (shown.cataloged.title, shown.cataloged.edition)

  if title != shown.citation.title or edition != shown.citation.edition {
    <p class="alert revised">
      <span>
        "The catalog now lists this work as "
        <strong>{line.flatten(title)}</strong>
        if edition.is_blank() { ", with no edition." } else { " ({line.flatten(edition)})." }
      </span>
    </p>
  }
  if is_recounted(shown) {
    <p class="alert recounted">
      "This settlement is for {shown.agreed_count} volumes. The catalog now has {shown.cataloged.volume_count}."
    </p>
  }
}

view Progress(shown: ShownSettlement) {
  live steps: List<(Text, Bool)> = [
    ("Agree", shown.agreed_at is not none),
    ("Name a price", shown.offer is not none),
    ("Buy or sell", shown.deal is not none),
    ("Hand over", shown.ending?.outcome == :completed),
  ]
  live current = if shown.ending is none { @steps.find_where(step => not step.1) } else { none }

  <ol class="steps" aria-label="Progress">
    for i, (label, is_done) in @steps key i {
      <li class.done={is_done} aria-current={if @current == i { "step" }}>
        <span class="marker">
          if is_done { <Icon name={icons.check}/> } else { "{i + 1}" }
        </span>
        <span class="label">{label}</span>
      </li>
    }
  </ol>
}

view PartyShelf(shown: ShownSettlement, seat: Seat) {
  live listing = party(shown, seat).listing
  live lacked = volumes.missing(shown.agreed_count, @listing.volumes)

  <div class="party">
    <p>
      <strong>{subject(shown, seat)}</strong>
      <span class="lacks">", lacking {volumes.describe(@lacked)}"</span>
    </p>
    <Remarks listing={@listing}/>
    <Shelf count={shown.agreed_count} owned={@listing.volumes} cloth={cloth_of(shown, seat)}/>
  </div>
}
