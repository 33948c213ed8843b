// Shows why the requested box won, by setting it beside all the others.
import fields
import extra/data_table { column }
import ./job { Job }
import ./other_test
import ./planner { Candidate }
import ./words

// The times are in seconds. `before` is the weight of the suspect spans on the cabinet's side.
data Choice { title: Text, id: Int, place: Size, walk: Int, work: Int, before: Int, total: Int }

Choice is fields.Fields

fn choices(job: Job, candidates: [Candidate]) -> List<Choice> {
  (survey, suspects) = (job.cable.survey(), job.suspects())
  List.filled_by(candidates.size, place => {
    point = candidates[place].box
    Choice {
      title: words.title(job.cable, point),
      id: job.cable.boxes[point - 1].id,
      place,
      walk: survey.walk_seconds(job.standing_point(), point),
      work: survey.visit_seconds(point, point),
      before: survey.weight(suspects.from, point),
      total: job.expected_seconds(candidates[place]),
    }
  })
}

pub view Comparison(job: Job, candidates: [Candidate]) {
  live columns = [
    column("title", "Start at", sortable: false, cell_class: "wrap"),
    column("before", "Break is before it", cell_class: "wide-only"),
    column("walk", "Walk"),
    column("work", "At the box"),
    column("total", "To finish", cell_class: "card-top"),
  ]
  live table =
    data_table.table(choices(job, candidates), it => "{it.id}", @columns, default_sort: "total")
  live whole = job.suspect_weight()

  <details class="panel comparison">
    <summary>"Why this box?"</summary>
    <p class="muted">
      "Each total is the average time to find the break if you start at that box, and then choose "
      "as well as can be. Pick a box to record a test there instead."
    </p>
    <data_table.Table table={@table} label="Boxes that could be tested next">
      view cell(choice, field) {
        match field {
          "title" => {
            <button class="link" on.click={other_test.ask(choice.id)}>{choice.title}</button>
            if choice.place == 0 { " " <span class="badge primary">"Best"</span> }
          }
          "before" => "{words.percent(choice.before, @whole)}"
          "walk" => "{words.minutes(choice.walk)}"
          "work" => "{words.minutes(choice.work)}"
          else => <strong>"{(F64(choice.total) / 60.0).to_fixed(1)} min"</strong>
        }
      }
    </data_table.Table>
    if candidates.size > (data_table.Query {}).page_size { <data_table.Footer table={@table}/> }
  </details>
}
