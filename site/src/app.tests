import json
import test_tabs { css, open_tab }
import ./rules/register { Register }
import ./rules/sample
import ./helpers { save_elsewhere, saved, warnings }

with test_tabs

test "every screen fits a phone, and a tablet" {
  set_time_limit(2m)
  tab = open_tab("/")
  tab.resize(each(360, 770), 740)
  tab.click("Compare Week 14")
  tab.click("Deliveries")
  tab.type(
    "Delivery sheet",
    "Shot,Version,In,Out,Status\nTWR_010,1,1001,1106,retake\nTWR_010,4,1020,1100\nHBR_010,1,1001,1112,final",
  )
  for screen in ["Shots", "New edit", "Deliveries", "Work", "Cuts", "Artists"] {
    tab.click(screen)
    expect not tab.overflows_horizontally(css("html"))
  }

  tab.visit("/?shot=STM_020")
  expect not tab.overflows_horizontally(css("dialog"))
}

test "an unknown address leads back to the shots" {
  tab = open_tab("/nowhere?shot=NONE")
  tab.click("Back to the shots")
  expect tab.texts(css("h1")) == ["The Lantern Keeper"]
}

test "no dialog changes something that another tab has changed since it opened" {
  set_time_limit(4m)
  (address, openers, answer): (Text, List<Text>, Text) = each(
    ("/?shot=TWR_020", ["Edit"], "Save"),
    ("/artists", ["Rename Priya Nair"], "Save"),
    ("/artists", ["Remove Priya Nair"], "Remove"),
    ("/cuts", ["Rename Feature"], "Save"),
    ("/cuts", ["Retire Feature"], "Retire it"),
    ("/cuts", ["Film and backups", "Rename this film"], "Save"),
    ("/cuts", ["Film and backups", "Load the sample film"], "Replace"),
  )

  // In this film, the same ids and positions belong to others.
  other = json.encode(sample.film())
    .replace("Lantern", "Lamp")
    .replace("Priya Nair", "Zoe Park")
    .replace("Feature", "Reel 1")
    .replace("Spiral stair", "Cellar")

  tab = open_tab(address)
  for opener in openers { tab.click(opener) }
  save_elsewhere(tab, other)
  tab.click(answer)
  expect saved(tab) == other
  expect tab.screen().contains("changed in another tab")
}

type Outcome = saved | refused_in_a_toast | refused_in_the_form

// `typed` has a label and a text for each field that's filled in. `outcome` is what becomes of the
// answer if another tab has reviewed a version meanwhile.
data Form {
  address: Text,
  openers: List<Text>,
  typed: List<(Text, Text)> = [],
  answer: Text = "Save",
  outcome: Outcome = :saved,
}

const name: List<(Text, Text)> = [("Name", "Zoe")]
const menu = "Film and backups"

// These are all of the page's forms and questions that change the register.
const forms: List<Form> = [
  Form {
    address: "/",
    openers: ["Add a shot"],
    typed: [("Shot code", "Z"), ("First frame", "1"), ("Last frame", "2")],
  },
  Form { address: "/?shot=STM_050", openers: ["Edit"], typed: [("Description", "Double")] },
  Form { address: "/?shot=STM_050", openers: ["Log a delivery"], answer: "Log it" },
  Form { address: "/?shot=STM_050", openers: ["Correct v002"], typed: [("First frame", "999")] },
  Form { address: "/artists", openers: ["Add an artist"], typed: name },
  Form { address: "/artists", openers: ["Rename Tomas Berg"], typed: name },
  Form {
    address: "/artists",
    openers: ["Remove Tomas Berg"],
    answer: "Remove",
    outcome: :refused_in_a_toast,
  },
  Form { address: "/cuts", openers: ["Add a cut"], typed: name },
  Form { address: "/cuts", openers: ["Rename Feature"], typed: name },
  Form {
    address: "/cuts",
    openers: ["Retire Feature"],
    answer: "Retire it",
    outcome: :refused_in_a_toast,
  },
  Form { address: "/cuts", openers: [menu, "Rename this film"], typed: name },
  Form {
    address: "/cuts",
    openers: [menu, "Start a new film"],
    typed: name,
    outcome: :refused_in_the_form,
  },
  Form { address: "/", openers: ["Start your own"], typed: name, outcome: :refused_in_the_form },
  Form {
    address: "/cuts",
    openers: [menu, "Load the sample film"],
    answer: "Replace",
    outcome: :refused_in_a_toast,
  },
  Form {
    address: "/cuts",
    openers: [menu, "Restore a backup"],
    answer: "Replace",
    outcome: :refused_in_a_toast,
  },
]

test "every form keeps a review that another tab makes while it's open, or is refused" {
  set_time_limit(4m)
  form = each(forms)
  tab = open_tab(form.address)
  for opener in form.openers { tab.click(opener) }
  for (label, text) in form.typed { tab.type(label, text) }

  other = open_tab("/?shot=STM_050")
  other.click("Approve v002")
  theirs = saved(other)
  if form.openers.has("Restore a backup") {
    tab.add_file("backup.json", "application/json", json.encode(Register("Night Train")).bytes)
    tab.drop_files(css(".drop-zone"), ["backup.json"])
  }

  tab.click(form.answer)
  expect (saved(tab) == theirs) == tab.screen().contains("changed in another tab")
  expect (saved(tab) != theirs) == (form.outcome == :saved)
  refusal = register.Refusal.outdated.message
  expect tab.texts(css(".toast span")).has(refusal) == (form.outcome == :refused_in_a_toast)
  expect tab.texts(css("form .alert")).has(refusal) == (form.outcome == :refused_in_the_form)
  expect register.from_json(saved(tab) else "")?.shots.get("STM_050")?.version(2)?.review
    == :approved
}

type Work =
  | nothing
  | saved
  | unsaved
  | given_list
  | typed_list
  | opened_list
  | applied_list
  | sheet
  | applied_sheet

test "the browser asks before the page goes exactly when work would go with it" {
  set_time_limit(4m)
  work = each(Work.all)
  tab = open_tab("/edit")
  match work {
    :nothing => {}
    :saved | :unsaved => {
      tab.set_storage_full(work == :unsaved)
      tab.click("Cuts")
      tab.click("Reactivate Teaser")
    }
    :given_list => tab.click("Start from the current list")
    :typed_list | :applied_list => tab.type("Cut list", "HBR_010 1009 1100")
    :sheet | :applied_sheet => {
      tab.click("Deliveries")
      tab.type("Delivery sheet", "Shot Version In Out\nTWR_020 9 1001 1070")
      if work == :applied_sheet { tab.click("Apply the sheet") }
    }
    :opened_list => {
      tab.add_file("list.csv", "text/csv", "HBR_010,1009,1100".bytes)
      tab.drop_files(css(".drop-zone"), ["list.csv"])
    }
  }

  if work == :applied_list { tab.click("Apply Week 14") }

  // Moving about within the page loses nothing, so it's never held up.
  tab.click("Shots")
  tab.click("STM_040")
  tab.back()
  tab.click("Artists")
  tab.click("Cuts")
  tab.back()
  expect tab.address() == "/artists" and tab.browser_messages().is_empty()

  tab.reload()
  expect tab.browser_messages()
    == if work is :unsaved | :typed_list | :opened_list | :sheet { ["Leave site?"] } else { [] }
}

test "random use never breaks the page, or saves what it can't read back" {
  set_time_limit(3m)
  tab = open_tab(each("/", "/?shot=STM_040", "/cuts", "/edit", "/deliveries"))
  tab.run_random_steps(50)
  tab.visit("/")
  expect warnings(tab) == []
}
