// The street in cross-section, with each span's chance of holding the break below it. The points
// are evenly spaced, so that short spans stay readable.
import icons { Icon }
import markup
import ./cable { Access }
import ./figures
import ./job { Job, Repair }
import ./search { Step }
import ./span { Hazard, Span }
import ./symbols { HazardIcon }
import ./words

type SpanState = suspect | cleared | faulty

// A cable with too many boxes to fit gives each span this many pixels, and scrolls sideways.
const least_span_width = 23

// It scrolls to show this many spans before the point that matters. On a phone, that puts the point
// near the middle.
const leading_spans = 6

pub view Street(job: Job, step: Step, repair: Repair?) {
  live count = job.cable.span_count()
  live point_to_show = match step {
    :test_next(candidates) => candidates[0].box
    :found(fault) => fault.from
    :unexplained(_) => job.standing_point()
  }

  task keep_in_view {
    restart on @point_to_show

    Window.scroll("street", (@point_to_show - leading_spans) * least_span_width, 0)
  }

  <figure class="street">
    <div id="street" class="scroller" tabindex="0" role="img" aria-label={description(job)}>
      <div
        class="scene"
        style.--spans="{@count}"
        style.min-width="{(@count + 2) * least_span_width}px"
      >
        <div class="track" class.crowded={@count > 24}>
          <Spans job={job} step={step}/>
          <div class="point" style.left="0%"><figures.Cabinet/><div class="riser"></div></div>
          for index, box in job.cable.boxes {
            <Pit
              access={box.access}
              can_reach={job.cable.can_reach(index + 1)}
              number={index + 1}
              title={words.title(job.cable, index + 1)}
              style.left="{across(index + 1, @count)}%"
            />
          }
          <div class="point" style.left="100%"><figures.ButtonPole/><div class="riser"></div></div>
          if repair is some(it) and it.is_proven() {
            <Band class="jumper" one={it.ends().from} other={it.ends().to} count={@count}/>
          }
          <Advice job={job} step={step}/>
          <div class="point technician" style.left="{across(job.standing_point(), @count)}%">
            <figures.Technician/>
          </div>
        </div>
      </div>
    </div>
    <Legend/>
  </figure>
}

// How far this many spans reach across the drawing, as a percentage.
fn across(spans: Int, span_count: Size) -> F64 { F64(spans) * 100.0 / F64(span_count) }

fn description(job: Job) -> Text {
  suspects = job.suspects()
  standing = "You are at {words.place(job.cable, job.standing_point())}."
  if suspects.span_count() == 0 {
    return "The results conflict, so every span is in doubt. {standing}"
  }

  "The cable is suspect {words.between(job.cable, suspects)}. {standing}"
}

view Spans(job: Job, step: Step) {
  live suspects = job.suspects()
  live weights = job.cable.survey().weights

  for index, span in job.cable.spans() key index {
    // If the results clear every span, one of them is wrong, and any span could be the broken one.
    state: SpanState = if @suspects.span_count() > 0 and not @suspects.has_span(index) {
      :cleared
    } else if step is :found(_) {
      :faulty
    } else {
      :suspect
    }
    <div class="span {state.name}">
      <Ground span={span} length={words.distance(job.cable, index, index + 1)}/>
      if state == :cleared {
        <div class="chance"><Icon name={icons.check}/></div>
      } else if step is :unexplained(_) {
        // The chances assume one break, so they'd mean nothing here.
        <div class="chance">"?"</div>
      } else {
        <Chance weight={@weights[index]} among={@weights[@suspects.from..@suspects.to]}/>
      }
    </div>
  }
}

view Ground(span: Span, length: Str) {
  for hazard in span.hazards { <div class="trace {hazard.name}"></div> }
  <div class="wire"></div>
  <div class="length">{length}</div>
  <div class="hazards">
    for hazard in span.hazards { <HazardIcon hazard={hazard}/> }
  </div>
}

view Chance(weight: Size, among: [Size]) {
  <div class="chance">
    {words.percent(weight, among.sum())}
    <div class="bar" style.height="{3.5 * F64(weight) / F64(among.max() else weight)}em"></div>
  </div>
}

view Pit(access: Access, can_reach: Bool, number: Size, title: Str, ...div) {
  <div class="point {access.name}" class.unreachable={not can_reach} ...>
    <div class="obstacle">
      if not can_reach {
        <Icon name={icons.ban}/>
      } else if access == :in_lane {
        <Icon name={icons.traffic_cone}/>
      } else if access == :buried {
        <Icon name={icons.sprout}/>
      }
    </div>
    <div class="pit" data-tip={markup.attribute_text(title)}>"{number}"</div>
  </div>
}

// Marks what the page is saying: the walk to the next box, the fault, or a conflict.
view Advice(job: Job, step: Step) {
  count = job.cable.span_count()

  match step {
    :test_next(candidates) => {
      <Band class="walk" one={job.standing_point()} other={candidates[0].box} count={count}/>
      <Flag class="target" label="Next" at={across(candidates[0].box, count)}/>
    }
    :found(fault) => {
      if fault.span_count() == 1 and not job.results.is_empty() {
        <Flag class="break" label="Break" at={across(fault.from + fault.to, count) / 2.0}/>
      }
    }
    :unexplained(:open_both_ways(box) | :continuous_both_ways(box)) => {
      <Flag class="doubt" label="?" at={across(box, count)}/>
    }
    :unexplained(:disagreement(before, beyond)) if before == beyond => {
      <Flag class="doubt" label="←→" at={across(before, count)}/>
    }
    :unexplained(:disagreement(before, beyond)) => {
      <Flag class="doubt" label="←" at={across(before, count)}/>
      <Flag class="doubt" label="→" at={across(beyond, count)}/>
    }
  }
}

view Band(one: Size, other: Size, count: Size, ...div) {
  <div
    style.left="{across(min(one, other), count)}%"
    style.width="{across((one - other).abs(), count)}%"
    ...
  ></div>
}

view Flag(label: Str, at: F64, ...div) {
  <div class="point post" style.left="{at}%" ...><div class="flag">{label}</div></div>
}

view Legend() {
  <figcaption>
    <span><i class="swatch"></i>"Chance of the break"</span>
    <span class="cleared"><Icon name={icons.check}/>"Cleared"</span>
    <span><i class="swatch spare"></i>"Bypass"</span>
    for hazard in Hazard.all { <span><HazardIcon hazard={hazard}/>{hazard.label}</span> }
    <span><Icon name={icons.traffic_cone}/>"Lane closure"</span>
    <span><Icon name={icons.sprout}/>"Buried lid"</span>
    <span><Icon name={icons.ban}/>"Unreachable"</span>
  </figcaption>
}
