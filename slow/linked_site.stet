// Checks that the built server answers for an asset that leads to over three million findings.
import web
import /test/common/steps { add, add_logos, check, finished_progress, get_large, listed }
import /test/common/steps { retire_logo, with_server }

const page_count = 1_800

fn check_downloads(api: web.Client, status: Str) {
  for name in ["product-1.html", "memo.txt"] {
    digest = get_large(api, "/assets/{name}").at("sha256").text()
    paths: [Url] = ["/assets/{name}/content", "/assets/{name}/content?sha256={digest}"]
    for path in paths {
      download = api.get(path)
      check(download.header("x-brand-status") == status, "a download has its status")
      names_logo = download.header("x-brand-warning")?.contains("logo.png")
      check(names_logo == if status == "clear" { none } else { true }, "it has its warning")
    }
  }
}

fn main() {
  with_server(api => {
    add_logos(api)
    add(api, "memo.txt", "See product-1.html")
    menu =
      List.filled_by(page_count, i => "<a href=\"product-{i}.html\">Product {i}</a>\n").join("")
    var assets: List<(Text, Int)> = [("logo.png", 0), ("new.png", 0), ("memo.txt", 1)]
    for i in 0..page_count {
      add(api, "product-{i}.html", "<h1>{i}</h1><img src=\"logo.png\">{menu}")
      assets.push(("product-{i}.html", page_count))
    }

    retire_logo(api)
    _ = finished_progress(api)
    check_downloads(api, "affected")
    findings = get_large(api, "/assets/product-1.html").at("findings").items().count()
    check(findings == page_count, "a page has all its findings")
    for limit in [none, some(500)] {
      check(listed(api, limit) == assets.sorted(), "each asset is listed once, with its findings")
    }

    _ = api.request("/retirements/logo.png", web.Request { method: "DELETE" })
    check_downloads(api, "clear")
  })
}
