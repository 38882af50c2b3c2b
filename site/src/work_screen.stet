// One work, with the user's volumes of it.
import ../../src/catalog { ShownWork }
import ../../src/shelves
import ./layout { Shell }
import ./own_shelf { OwnShelf }

view WorkScreen(id: Text) at "/works/{id}" in Shell {
  live work = await Server.catalog.one(id)
  live listing = await Server.shelves.listing_for(id)

  <title>{@work.title}</title>
  <header>
    <hgroup>
      <p class="eyebrow">"{@work.language} · {@work.volume_count} volumes"</p>
      <h1>{@work.title}</h1>
      <p>{@work.edition}</p>
    </hgroup>
  </header>
  <OwnShelf work={@work} listing={@listing}/>
}
