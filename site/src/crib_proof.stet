// The long step in proving crib.stet's claims.
import ./crib { Question }
import ./lane_facts { LaneFacts }
import ./logged
import ./records { Lane, Obstacle }
import ./verdicts { Doubt }

// What a lane's evidence gives is what the logged trips call for.
pub proof fn evidence_agrees(asked: Question, obstacle: Obstacle, lane: Lane) {
  spec (book, today, since, need) = (asked.book, asked.today, asked.since, asked.load.need())
  spec found = book.evidence(obstacle.id, lane, since: since)
  spec shelf_life = book.shelf_life(obstacle, today)
  spec verdict = verdicts.verdict(found, asked.load)
  spec doubt = verdicts.doubt(found, asked.load, shelf_life)
  spec facts = LaneFacts.of(found, shelf_life, need: need)
  spec is_sure = logged.is_sure(book, obstacle, lane, need, today, since)
  claim logged.are_facts(book, obstacle, lane, today, facts, since, need)

  // The verdict quotes the latest pass, so the lane is sure just if that one is.
  claim if verdict is :cleared(pass) {
    is_sure
      == (logged.is_fresh(book, obstacle, pass, today)
        and not logged.predates_conflict(book, obstacle.id, lane, pass))
  }

  claim if verdict is :cleared(pass) {
    (doubt == Doubt.conflict) == logged.predates_conflict(book, obstacle.id, lane, pass)
  }

  claim if verdict is :cleared(pass) and doubt == Doubt.stale {
    pass.day <= today and not logged.is_freshly_passed(book, obstacle, lane, need, today, since)
  }

  // A pass that the date leaves out is older than the one that's quoted, so it isn't in the future.
  claim if is_sure { logged.is_sure(book, obstacle, lane, need, today, none) }

  prove if verdict is :cleared(pass) {
    every note in found.notes {
      if logged.clears(book, obstacle.id, lane, need, note, since) {
        note.day <= pass.day and note.day.day_number() <= pass.day.day_number()
      }
    }
  }
}
