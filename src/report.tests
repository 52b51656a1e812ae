import ./drill { TimeLimit }
import ./samples { hillside_closing, random_scenario }

fn report_on(scenario: Scenario, time_limit: TimeLimit = 999) -> Report {
  Report(drill.route(scenario, time_limit, _ => {}, () => none).conclude())
}

test "a report names the routes, the bottleneck and who is left" {
  expect json.encode(report_on(hillside_closing([0, 2])))
    == [
      `{"outcome":{"status":"finished","minutes":3,"sheltered":20,"stranded":30},`,
      `"routes":[{"block":"oak","shelter":"school","lanes":["oak-school"],"people":20,"groups":[`,
      `{"people":10,"enters":[0],"arrives":2},{"people":10,"enters":[1],"arrives":3}]}],`,
      `"shelters":[{"shelter":"school","people":20,"size":40},`,
      `{"shelter":"park","people":0,"size":100}],`,
      `"left_at_home":[{"block":"elm","people":30}],`,
      `"stranded_areas":[{"blocks":["elm"],"stranded":30,"reason":"no_shelter"}],`,
      `"bottlenecks":{"minute":2,`,
      `"lanes":[{"lane":"oak-school","from":"oak","to":"school","full_minutes":1}],"shelters":[]},`,
      `"timeline":[{"minute":0,"waiting":10,"walking":10,"sheltered":0,"stranded":30},`,
      `{"minute":1,"waiting":0,"walking":20,"sheltered":0,"stranded":30},`,
      `{"minute":2,"waiting":0,"walking":10,"sheltered":10,"stranded":30},`,
      `{"minute":3,"waiting":0,"walking":0,"sheltered":20,"stranded":30}]}`,
    ].join("")
}

test "an area whose shelters are too small is short of room" {
  expect report_on(hillside_closing([2])).stranded_areas
    == [StrandedArea { blocks: ["elm", "oak"], stranded: 10, reason: :no_room }]
}

test "a report's totals agree with one another" (seed: u32, time_limit: u8) {
  scenario = random_scenario(seed)
  report = report_on(scenario, time_limit)
  last = report.timeline[report.timeline.size - 1]
  expect last.walking == 0
  expect report.routes.sum(route => route.people) == last.sheltered
  expect report.routes.all(route => route.people == route.groups.sum(group => group.people))
  expect report.shelters.sum(shelter => shelter.people) == last.sheltered
  expect report.left_at_home.sum(block => block.people) == last.waiting + last.stranded
  expect report.stranded_areas.sum(area => area.stranded) == last.stranded
}
