// The layout of the table "Compare teams", measured in Chromium.
import test_tabs { BoundingBox, BrowserTab, css }
import server/scenarios
import ./helpers { asking, headings, signed_in, surveyed, table_rows, with_sheet }
import ./main { play }
import ./survey { Plan }
import ./tally { Rating }

fn with_questions(count: Int, wording: Str = "I like my work.") -> Plan {
  asking("Spring", List.filled_by(count, number => Text("{number} {wording}")))
}

const name_cells = "tbody tr:has(.heat) > :first-child"

// Each name that's drawn is whole, and has one of its figures in full view beside it.
fn expect_whole_rows(tab: BrowserTab) {
  expect not tab.overflows_horizontally(css("html"))
  expect not tab.overflows_horizontally(css("{name_cells}, {name_cells} *"))
  window = tab.bounding_box(css(".heat-map"))
  figures = tab.bounding_boxes(css(".heat-map .heat"))
  names = tab.bounding_boxes(css("{name_cells} span"))
  below_headings = window.height - tab.bounding_box(css(".heat-map thead")).height
  for at, cell in tab.bounding_boxes(css(name_cells)) {
    expect is_inside(names[at], cell) and cell.x >= window.x and cell.height <= below_headings
    beside = BoundingBox {
      ..cell,
      x: cell.x + cell.width,
      width: window.x + window.width - cell.x - cell.width,
    }

    expect figures.any(figure => is_inside(figure, beside))
  }
}

// Boxes may be a part of a pixel out.
fn is_inside(inner: BoundingBox, outer: BoundingBox) -> Bool {
  inner.x > outer.x - 1.0
    and inner.y > outer.y - 1.0
    and inner.x + inner.width < outer.x + outer.width + 1.0
    and inner.y + inner.height < outer.y + outer.height + 1.0
}

test "teams whose names begin alike can be told apart, on a phone too" with scenarios, test_tabs {
  set_time_limit(2m)
  questions = each(2, 8, 20)
  play(() => {
    var file = "{headings}Ann,ann@example.com,,Acme\n", people = List<Text>()
    for team in [
      "Customer Success",
      "Customer Support",
      "Logistics / Warehouse / Day shift",
      "Logistics / Warehouse / Night shift",
    ] {
      for _ in 0..3 {
        people.push("p{people.size}")
        file.add(
          "P,p{people.size - 1}@example.com,Acme / Operations / Europe / Germany / {team},\n"
        )
      }
    }

    admin = with_sheet(file, ["ann"] + people[..6].map(it => it[..]))
    ballots = List.filled_by(6, at => {
      rating: Rating = if at < 3 { 1 } else { 5 }
      (copy people[at], List.filled(questions, some(rating)))
    })

    id = surveyed(admin, with_questions(questions), ballots)
    tab = signed_in("ann").open_tab("/results/{id}")
    for width in [390, 1280] {
      tab.resize(width, 1600)
      expect_whole_rows(tab)
      lefts = tab.bounding_boxes(css(".team-name")).map(name => name.x)
      expect lefts.map(left => ((left - lefts[0]) / (lefts[1] - lefts[0])).round())
        == [0, 1, 2, 3, 4, 4, 4, 5, 6, 6, 6, 5, 4, 3, 2, 1].map(depth => F64(depth))
      expect table_rows(tab)[4..6] == [
        "Customer Success{" 1.0 (3)".repeat(questions)}",
        "Customer Support{" 5.0 (3)".repeat(questions)}",
      ]
      expect tab.texts(css(name_cells))[10..]
        == ["Warehouse", "Logistics", "Germany", "Europe", "Operations", "Acme"].map(
          it => "Everyone else in {it}"
        )
    }
  })
}

// The last is the longest that a name can be, once it has a number.
fn numbered_name(number: Int) -> Text {
  endings = ["HR", "Customer Success and Support in the Middle East or Africa", "W".repeat(57)]
  "{number.zero_pad(3)}{endings[number % 3]}"
}

// Ann manages these teams, which each have someone in them. Returns her tab of a survey's results.
fn results_of_teams(top: Str, paths: [Text], plan: Plan) -> BrowserTab {
  rows = List.filled_by(paths.size, at => "P,p{at}@example.com,{paths[at]},\n")
  admin = with_sheet("{headings}Ann,ann@example.com,,{top}\n{rows.join("")}", ["ann"])
  id = surveyed(admin, plan, [])
  signed_in("ann").open_tab("/results/{id}")
}

test "every name is whole beside a figure, whatever the names, levels, questions and window"
    with scenarios, test_tabs {
  set_time_limit(5m)
  levels = each(2, 30)
  (questions, wording) = each((1, Text("Fine.")), (20, "W".repeat(190)))
  play(() => {
    names = List.filled_by(levels, at => numbered_name(at))
    tab = results_of_teams(names[0], [names.join(" / ")], with_questions(questions, wording))
    for width in [390, 1280] {
      tab.resize(width, 800)
      for sideways in [9000.0, -9000.0] {
        tab.scroll_by(css(".heat-map"), sideways, 0.0)
        expect_whole_rows(tab)
      }

      expect tab.texts(css(name_cells))
        == names + names[..levels - 1].reversed().map(it => "Everyone else in {it}")
    }
  })
}

// A long table only draws the rows near its window, and here their heights differ.
test "each row of a long table can be scrolled into view" with scenarios, test_tabs {
  set_time_limit(5m)
  play(() => {
    names = List.filled_by(300, at => numbered_name(at))
    tab = results_of_teams("Acme", names.map(it => "Acme / {it}"), with_questions(1))
    tab.resize(390, 2000)
    var seen = Set<Text>()
    for _ in 0..20 {
      expect_whole_rows(tab)
      (window, drawn) = (tab.bounding_box(css(".heat-map")), tab.texts(css(name_cells)))
      expect drawn.size < names.size
      for at, cell in tab.bounding_boxes(css(name_cells)) {
        if is_inside(cell, window) { _ = seen.add(drawn[at]) }
      }

      tab.scroll_by(css(".heat-map"), 0.0, 1400.0)
    }

    expect seen.keys() == ["Acme"] + names + ["Everyone else in Acme"]
  })
}
