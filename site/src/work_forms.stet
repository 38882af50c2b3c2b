// The librarians' forms for a catalog entry.
import calls
import editing { Draft }
import router
import widgets/dialog
import ../../src/account
import ../../src/catalog { Details }
import ./layout { Field, Shell }

view NewWorkScreen() at "/catalog/new" in Shell {
  live is_librarian = await Server.account.is_librarian()

  <title>"Catalog a work"</title>
  <h1>"Catalog a work"</h1>
  if @is_librarian { <NewWorkForm/> } else { <p>"Only librarians can catalog a work."</p> }
}

view NewWorkForm() {
  var draft = Draft<Details>.blank()

  <form
    class="card form-card"
    edits={edit @draft}
    key={1}
    on.submit={
      id = await Server.catalog.add(form)
      router.push("/works/{id}")
    }
  >
    <WorkFields work={edit @draft}/>
    <footer>
      <button class="primary">"Add to the catalog"</button>
      <button type="button" on.click={router.push("/catalog")}>"Cancel"</button>
    </footer>
  </form>
}

view EditWorkScreen(id: Text) at "/works/{id}/edit" in Shell {
  live saved = await Server.catalog.details(id)
  live decision = calls.deciding_on(@saved)
  var draft = Draft.of(@saved)

  <title>"Edit {@saved.title}"</title>
  <header>
    <h1>"Edit this entry"</h1>
    <button
      class="ghost"
      on.click={
        if await dialog.confirm("Remove {@saved.title}?", accept: "Remove", is_destructive: true) {
          await Server.catalog.remove(id, @decision.seen)
          router.replace("/catalog")
        }
      }
    >
      "Remove from the catalog"
    </button>
  </header>
  <form
    class="card form-card"
    edits={edit @draft}
    key={id}
    on.submit={
      await Server.catalog.update(id, form)
      router.push("/works/{id}")
    }
  >
    <WorkFields work={edit @draft}/>
    <footer>
      <button class="primary">"Save"</button>
      <button type="button" on.click={router.push("/works/{id}")}>"Cancel"</button>
    </footer>
  </form>
}

view WorkFields(edit work: Draft<Details>) {
  <Field label="Title" value={edit @work.title} required/>
  <Field
    label="Editors and edition"
    value={edit @work.edition}
    placeholder="Joseph Wright. London, 1898–1905"
  />
  <div class="columns">
    <Field label="Language" value={edit @work.language} required/>
    <Field label="Number of volumes" inputmode="numeric" value={edit @work.volume_count} required/>
  </div>
  <div>
    <label>
      "What each volume covers"
      <textarea rows="6" value={edit @work.contents}></textarea>
      <small>"Optional. One line for each physical volume, in order, such as “A–Bazouki”."</small>
    </label>
  </div>
}
