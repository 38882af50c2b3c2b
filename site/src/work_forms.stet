// The librarians' forms for a catalog entry.
import editing { Draft }
import router
import ../../src/catalog { Details }
import ./layout { Field, Shell }

view NewWorkScreen() at "/catalog/new" in Shell {
  var draft = Draft<Details>.blank()

  <title>"Catalog a work"</title>
  <h1>"Catalog a work"</h1>
  <form
    class="card form-card"
    edits={edit @draft}
    key={1}
    on.submit={
      id = await Server.catalog.add(form)
      router.push("/works/{id}")
    }
  >
    <WorkFields work={edit @draft}/>
    <footer>
      <button class="primary">"Add to the catalog"</button>
      <button type="button" on.click={router.push("/catalog")}>"Cancel"</button>
    </footer>
  </form>
}

view WorkFields(edit work: Draft<Details>) {
  <Field label="Title" value={edit @work.title} required/>
  <Field
    label="Editors and edition"
    value={edit @work.edition}
    placeholder="Joseph Wright. London, 1898–1905"
  />
  <div class="columns">
    <Field label="Language" value={edit @work.language} required/>
    <Field label="Number of volumes" inputmode="numeric" value={edit @work.volume_count} required/>
  </div>
  <div>
    <label>
      "What each volume covers"
      <textarea rows="6" value={edit @work.contents}></textarea>
      <small>"Optional. One line for each physical volume, in order, such as “A–Bazouki”."</small>
    </label>
  </div>
}
