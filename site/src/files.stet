// Saves the plan as a file, and replaces it with another.
import browser
import json
import locale
import widgets/dialog
import widgets/toasts
import ./example
import ./focus { Section }
import ./rules/plan { Plan }
import ./rules/river { River }
import ./rules/season { Season }
import ./state
import ./words

pub fn download() {
  Files.download(File([json.encode(state.plan)], "ballot-boats.json"))
}

pub action open(file: File) {
  queue if running

  text = await Files.read_text(file) else ""
  match json.try_decode<Plan>(text) {
    some(opened) => await replace_plan(opened, "Open this plan?", :calendar)
    none => toasts.show("That file isn't a plan from this page, or it's damaged.", kind: :error)
  }
}

pub action start_empty() {
  skip if running

  date = locale.local_date(Clock.now()) else return
  today = words.day_from(date) else return
  season = Season {
    ..example.plan().season,
    first_day: today,
    voting_day: today + 14,
    last_day: today + 18,
    due_day: today + 18,
  }

  await replace_plan(
    Plan { season, river: River { base_name: "Base" } },
    "Start an empty plan?",
    :river,
  )
}

pub action start_example() {
  skip if running

  await replace_plan(example.plan(), "Go back to the example?", :calendar)
}

fn replace_plan(next: Plan, question: Str, section: Section) {
  detail = "It takes the place of the plan that's here. To keep that one, download it first."
  if not await dialog.confirm(question, detail: detail, accept: "Replace the plan") { return }
  state.change(it => it = next)
  focus.show(section)
}
