// The button with which someone on the roll endorses a proposal, or takes that back.
import calls
import icons { Icon }
import ../../src/proposals { Ballot, Vote }
import ../../src/taking_part

pub view VoteButton(ballot: Ballot, my_vote: Vote) {
  live decision = calls.deciding_on(ballot)

  <div class="vote" tabindex="-1">
    match my_vote {
      :off_roll => <p class="muted">"You aren't on this roll, so you can't endorse it."</p>
      :not_endorsing => {
        <button class="primary" on.click={await Server.taking_part.endorse(@decision.seen)}>
          <Icon name={icons.thumbs_up}/>"Endorse"
        </button>
      }
      :endorsing => <button on.click={await Server.taking_part.take_back(ballot.number)}>
        "Take back my endorsement"
      </button>
    }
  </div>
}
