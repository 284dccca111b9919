// The four dialogs: the help, the diary, and the questions on going back and on leaving.
import extra/term_ui as ui
import ./app { App, Dialog }
import ./clock
import ./diary { Diary, MorningsAgo }
import ./diary_view
import ./help { Page }
import ./key_line
import ./keys
import ./palette
import ./wording

data Heading { name: Text, title: Text, width: Size = 50 }

pub fn show(edit app: App, dialog: Dialog, is_too_small: Bool) {
  Heading { name, title, width } = heading(app.diary, dialog)
  ui.dialog(name, title, width: :fixed(width), gap: 1, () => {
    match dialog {
      :help(page) => help_page(page)
      :diary(selected) => diary_page(app.diary, selected)
      :go_back(_) => go_back_question()
      :quit => quit_question(app)
    }

    keys.handle(edit app, dialog, is_too_small)
  })
}

fn heading(diary: Diary, dialog: Dialog) -> Heading {
  match dialog {
    :help(_) => Heading { name: "help", title: "Three Robots and One Socket", width: 78 }
    :diary(_) => Heading { name: "diary", title: "Diary", width: 74 }
    :go_back(ago) => {
      day = clock.day(diary.mornings[ago].now)
      Heading { name: "go back", title: "Go back to the morning of day {day}?" }
    }
    :quit => Heading { name: "quit", title: "Leave the greenhouse?" }
  }
}

fn help_page(page: Page) {
  other = if page is :first { "crops, moving, the diary and saving" } else { "first page" }
  ui.text(help.text(page))
  key_line.show([("space", other), ("esc", "back to the greenhouse")])
}

fn diary_page(diary: Diary, selected: MorningsAgo) {
  diary_view.show(diary, selected)
  key_line.show([("up/down", "select"), ("enter", "go back to that morning"), ("esc", "close")])
}

fn go_back_question() {
  ui.text("Everything since then will be lost.")
  key_line.show([("y", "go back"), ("n", "stay")])
}

fn quit_question(app: App) {
  if app.save_failure is none {
    ui.text("The garden {app.name} will be saved.")
  } else {
    ui.text("The last save failed.", style: palette.alarm)
    ui.text("The garden {app.name} will be saved only if one more try works.")
  }

  key_line.show([("y", "leave"), ("n", "stay")])
}
