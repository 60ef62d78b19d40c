import server/scenarios
import ./scenes { findings_of, put_and_search, status_of, with_retired_logo }

with scenarios

test "a finding names an asset that has the copied file now, or else the first that had it" {
  with_retired_logo(ada => {
    put_and_search(ada, "z.html", "<i>logo.png</i>")
    scenarios.wait(1s)
    put_and_search(ada, "a.html", "<i>logo.png</i>")
    put_and_search(ada, "b.html", "Dear <i>logo.png</i>")

    put_and_search(ada, "z.html", "mended")
    expect findings_of(ada, "b.html") == ["a.html exact 5 []", "logo.png reference 8 []"]
    put_and_search(ada, "a.html", "mended")
    expect findings_of(ada, "b.html") == ["z.html exact 5 []", "logo.png reference 8 []"]
  })
}

test "a second copy shows once the first has been replaced" {
  with_retired_logo(ada => {
    put_and_search(ada, "page.html", "OLD LOGO, OLD LOGO")
    expect findings_of(ada, "page.html") == ["logo.png exact 0 []"]
    put_and_search(ada, "page.html", "NEW LOGO, OLD LOGO")
    expect findings_of(ada, "page.html") == ["logo.png exact 10 []"]
    put_and_search(ada, "page.html", "NEW LOGO, NEW LOGO")
    expect findings_of(ada, "page.html").is_empty() and status_of(ada, "page.html") == "clear"
  })
}
