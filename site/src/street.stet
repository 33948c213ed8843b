// The street in cross-section, with each span's chance of holding the break below it. The points
// are evenly spaced, so that short spans stay readable.
import icons { Icon }
import ./cable { Cable, RoadBox }
import ./figures
import ./job { Job }
import ./search { Step }
import ./span { Hazard, Span }
import ./symbols { HazardIcon }
import ./words

type SpanState = suspect | cleared | faulty

pub view Street(job: Job, step: Step) {
  live count = job.cable.span_count()

  <figure class="street">
    <div class="scroller" tabindex="0" role="img" aria-label={description(job)}>
      <div class="scene" style.min-width="{F64(@count) * 1.4 + 2.5}rem">
        <div class="track">
          <Spans job={job} step={step}/>
          <div class="point" style.left="0%"><figures.Cabinet/><div class="riser"></div></div>
          for index, box in job.cable.boxes {
            <Pit box={box} number={index + 1} style.left="{across(index + 1, @count)}%"/>
          }
          <div class="point" style.left="100%"><figures.ButtonPole/><div class="riser"></div></div>
          if step is :test_next(candidates) {
            <Walk cable={job.cable} from={job.standing_point()} to={candidates[0].box}/>
          }
          <div class="point technician" style.left="{across(job.standing_point(), @count)}%">
            <figures.Technician/>
          </div>
        </div>
      </div>
    </div>
    <Legend/>
  </figure>
}

// How far this many spans reach across the drawing, as a percentage.
fn across(spans: Int, span_count: Size) -> F64 { F64(spans) * 100.0 / F64(span_count) }

fn description(job: Job) -> Text {
  suspects = job.suspects()
  standing = "You are at {words.place(job.cable, job.standing_point())}."
  if suspects.span_count() == 0 { return "No span is still suspect. {standing}" }
  "The cable is suspect {words.between(job.cable, suspects)}. {standing}"
}

view Spans(job: Job, step: Step) {
  live suspects = job.suspects()
  live weights = job.cable.survey().weights

  for index, span in job.cable.spans() key index {
    state: SpanState = if not @suspects.has_span(index) {
      :cleared
    } else if step is :found(_) {
      :faulty
    } else {
      :suspect
    }
    <div class="span {state.name}">
      <Ground span={span} length={words.distance(job.cable, index, index + 1)}/>
      if state == :cleared {
        <div class="chance"><Icon name={icons.check}/></div>
      } else if step is :unexplained(_) {
        // The chances assume one break, so they'd mean nothing here.
        <div class="chance">"?"</div>
      } else {
        <Chance weight={@weights[index]} among={@weights[@suspects.from..@suspects.to]}/>
      }
    </div>
  }
}

view Ground(span: Span, length: Str) {
  for hazard in span.hazards { <div class="trace {hazard.name}"></div> }
  <div class="wire"></div>
  <div class="length">{length}</div>
  <div class="hazards">
    for hazard in span.hazards { <HazardIcon hazard={hazard}/> }
  </div>
}

view Chance(weight: Size, among: [Size]) {
  <div class="chance">
    {words.percent(weight, among.sum())}
    <div class="bar" style.height="{3.5 * F64(weight) / F64(among.max() else weight)}em"></div>
  </div>
}

view Pit(box: RoadBox, number: Size, ...div) {
  <div class="point {box.access.name}" class.unreachable={box.is_unreachable} ...>
    <div class="obstacle">
      if box.is_unreachable {
        <Icon name={icons.ban}/>
      } else if box.access == :in_lane {
        <Icon name={icons.traffic_cone}/>
      } else if box.access == :buried {
        <Icon name={icons.sprout}/>
      }
    </div>
    <div class="pit" title={box.landmark}>"{number}"</div>
  </div>
}

view Walk(cable: Cable, from: Size, to: Size) {
  <div
    class="walk"
    style.left="{across(min(from, to), cable.span_count())}%"
    style.width="{across((to - from).abs(), cable.span_count())}%"
  ></div>
  <div class="point target" style.left="{across(to, cable.span_count())}%">
    <div class="flag">"Next"</div>
  </div>
}

view Legend() {
  <figcaption>
    <span><i class="swatch"></i>"Chance of the break"</span>
    <span class="cleared"><Icon name={icons.check}/>"Cleared"</span>
    for hazard in Hazard.all { <span><HazardIcon hazard={hazard}/>{hazard.label}</span> }
    <span><Icon name={icons.traffic_cone}/>"Lane closure"</span>
    <span><Icon name={icons.sprout}/>"Buried lid"</span>
    <span><Icon name={icons.ban}/>"Unreachable"</span>
  </figcaption>
}
