import widgets/toasts
import ../document
import ../measure { Measure }
import ../rules/fixtures { Seat, change_part, has_room, place }
import ../rules/geometry { grid }
import ../rules/plan { Downspout, Fixture, Id, Lead, Opening, max_lead }
import ../rules/storm { SpoutFlow }
import ../wording { destination, wall_name }
import ../words

pub view FixtureFields(fixture: Fixture) {
  fn move_to(seat: Seat, is_gone: Bool) {
    if not has_room(document.saved, seat, fixture.part, fixture.id) {
      reason = if is_gone {
        "Two roofs join there, so there’s no gutter."
      } else {
        "That’s within 0.3 m of another downspout or high point."
      }

      return toasts.show(reason, kind: :warning)
    }

    document.change(plan => place(edit plan, fixture.id, fixture.part, seat))
  }

  house = document.storm.house
  index = house.plan.faces.find_where(it => it.fixtures.has(fixture)) else return
  (face, wall, piece) = (house.plan.faces[index], fixture.wall, house.piece_with(fixture.id))
  (start, last) = if piece is some(it) {
    (Int(it.from), it.length - grid)
  } else {
    (0, face.shape.frontage(wall).last)
  }

  (label, seen) = if wall == :eave {
    ("From the left end", "them")
  } else {
    ("From the eave", "its eave")
  }

  <p class="whole-row muted">
    "On {wall_name(house, face, fixture)}. Left and right are as you see {seen} from outside."
    if piece is none and fixture.part is not :opening(_) {
      " A join has left no gutter here, so it’s measured along the eave as you drew it."
    }
  </p>
  <Measure
    label={label}
    amount={fixture.at - start}
    unit={:meters}
    low={grid}
    high={last}
    on.change={move_to(
      Seat { face: face.id, at: start + value, wall },
      house.piece_at(index, start + value) is none,
    )}
  />
  if fixture.part is :opening(opening) { <OpeningFields id={fixture.id} opening={opening}/> }
  if document.storm.spout(fixture.id) is some(flow) {
    <OutletFields id={fixture.id} downspout={flow.spout.downspout}/>
    <Sources flow={flow}/>
  }
}

view OpeningFields(id: Id, opening: Opening) {
  fn set(changed: Opening) {
    document.change(plan => change_part(edit plan, id, :opening(changed)))
  }

  <Measure
    label="Width"
    amount={opening.width}
    unit={:meters}
    low={30}
    high={1000}
    on.change={set(Opening { ..opening, width: value })}
  />
  <Measure
    label="Above the ground"
    amount={opening.sill}
    unit={:meters}
    low={0}
    high={2000}
    on.change={set(Opening { ..opening, sill: value })}
  />
  <Measure
    label="Height"
    amount={opening.height}
    unit={:meters}
    low={30}
    high={1000}
    on.change={set(Opening { ..opening, height: value })}
  />
}

view OutletFields(id: Id, downspout: Downspout) {
  fn set(changed: Downspout) {
    document.change(plan => change_part(edit plan, id, :downspout(changed)))
  }

  lead = downspout.lead

  <label class="beside-field">
    <input
      type="checkbox"
      role="switch"
      checked={downspout.is_drained}
      on.change={set(Downspout { ..downspout, is_drained: checked })}
    />
    "Into a drain"
  </label>
  if not downspout.is_drained {
    <Measure
      label="Piped outward"
      amount={lead.out}
      unit={:meters}
      low={0}
      high={max_lead}
      on.change={set(Downspout { ..downspout, lead: Lead { ..lead, out: value } })}
    />
    <Measure
      label="Piped to the right"
      amount={lead.along}
      unit={:meters}
      low={-max_lead}
      high={max_lead}
      on.change={set(Downspout { ..downspout, lead: Lead { ..lead, along: value } })}
    />
  }
}

// Where a downspout's water fell as rain, however many roofs it has crossed since.
view Sources(flow: SpoutFlow) {
  plan = document.plan

  <div class="whole-row sources">
    <p>
      <strong>"{words.flow(flow.load - flow.overflow)} {destination(plan, flow.spout)}"</strong>
    </p>
    <ul aria-label="Where it fell">
      for index, share in flow.shares key index {
        face = plan.faces.get(index) else continue
        if share > 0 {
          <li><span>"From {face.name}"</span><span>{words.flow(share)}</span></li>
        }
      }
      if flow.overflow > 0 {
        <li><span>"Less what backs up"</span><span>{words.flow(flow.overflow)}</span></li>
      }
    </ul>
  </div>
}
