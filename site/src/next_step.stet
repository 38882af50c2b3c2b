// After a partial sale, who could now complete the buyer's set.
import ../../src/board
import ../../src/catalog { ShownWork }
import ../../src/settlements
import ../../src/shelves
import ./owners { Match }

// This goes by today's shelves and catalog, since an invitation would.
pub view NextStep(work: ShownWork) {
  live listing = Server.shelves.listing_for(work.id)
  live all_owners = Server.board.other_owners(work.id)
  live summaries = Server.settlements.mine()

  own = @listing else return
  owners = @all_owners else return
  current = (@summaries else return).filter(it => it.work_id == work.id and it.is_live)
  partner_id = current.first_where(it => it.is_under_way)?.partner_id
  matches =
    owners.filter(owner => owner.is_match and (not owner.is_settling or partner_id == owner.id))

  if 0 < own.volumes.size < work.volume_count {
    <section class="stack next-step">
      <h2>"Who could now complete your set"</h2>
      for owner in matches {
        <Match work={work} own={own} owner={owner} current={current}/>
      }
      if matches.is_empty() {
        <p>
          "Nobody who is free to settle is a match for you today. "
          <a href="/works/{work.id}">"See the other owners"</a>
          "."
        </p>
      }
    </section>
  }
}
