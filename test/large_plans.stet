// Checks that the built server can make plans with thousands of steps and a million findings, and
// list those findings.
import web
import ./common/steps { add, check, finished_plan, listed, with_retired_logo }

const crowd_size = 2_000
const site_size = 1_200

// One affected file has many names, and many others have a copy of it.
fn check_shared_file(api: web.Client) {
  footer = "<footer><img src=logo.png></footer>"
  for i in 0..crowd_size {
    add(api, "footer-{i}.html", footer)
    add(api, "letter-{i}.html", "Letter {i} {footer}")
  }

  names = finished_plan(api).at("steps").items().map(step => step.at("name").text())
  check(names.size == 2 * crowd_size, "the plan has each footer and letter")
  last_footer = names.find_last_where(name => name.starts_with("footer-")) else panic("it has them")
  check(not names[..last_footer].any(name => name.starts_with("letter-")), "footers come first")
}

// Each page links to every other, which makes over a million findings. The pages have the same
// bytes, so that the search is quick.
fn check_linked_site(api: web.Client) {
  pages = List.filled_by(site_size, i => "product-{i}.html")
  menu = "logo.png {pages.join(" ")}"
  for page in pages { add(api, page, menu) }

  plan = finished_plan(api)
  steps = plan.at("steps").items().filter(step => step.at("name").text().starts_with("product-"))
  check(steps.size == site_size, "the plan has each page of the site")
  check(steps.all(step => step.at("findings").items().count() == site_size), "it has each link")

  in_list = listed(api, 500).filter(((name, _)) => name.starts_with("product-"))
  check(in_list == pages.sorted().map(page => (page, site_size)), "so does the list of assets")
}

fn main() {
  with_retired_logo(api => {
    check_shared_file(api)
    check_linked_site(api)
  })
}
