// Two ways to draw a roll.
import icons { Icon }
import ../../share/names { isolated }
import ../../src/rolls { Seat, ShownRoll }
import ./employers { EmployerTag, employer_name }
import ./name { Name }

data ColoredSeat { seat: Seat, employer: Text, color: Int }

// One block for each seat, with the endorsers first in their employers' colors. The seat that makes
// a majority is followed by a line, so this shows two of the requirements at a glance.
pub view SeatMeter(roll: ShownRoll) {
  live seats = roll.delegations
    .flat_map(it => it.seats.map(seat => ColoredSeat {
      seat,
      employer: employer_name(it.employer),
      color: it.color,
    }))
    .sorted_by(it => not it.seat.has_endorsed)
  live support = @seats.count(it => it.seat.has_endorsed)

  <div
    class="seats"
    role="img"
    aria-label="{@support} of {roll.size} endorse, and a majority is {roll.majority}"
  >
    for position, it in @seats key it.seat.id {
      <span
        class="seat color-{it.color}"
        class.filled={it.seat.has_endorsed}
        class.makes-majority={position + 1 == roll.majority}
        data-tip="{isolated(it.seat.name)} · {isolated(it.employer)}"
      ></span>
    }
  </div>
}

pub view RollList(roll: ShownRoll) {
  <dl class="roll">
    for position, delegation in roll.delegations key position {
      <div>
        <dt>
          <EmployerTag employer={delegation.employer} color={delegation.color}/>
          <small class="muted">{delegation.seats.size.with_noun("seat", "seats")}</small>
        </dt>
        for seat in delegation.seats {
          <dd class="color-{delegation.color}" class.endorsing={seat.has_endorsed}>
            if seat.has_endorsed {
              <Icon name={icons.check}/><span class="sr-only">"Endorsed by "</span>
            }
            <Name class="name" name={seat.name}/>
          </dd>
        }
      </div>
    }
  </dl>
}
