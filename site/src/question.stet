// What a person is asked before a decision is saved.
import widgets/dialog

// `accept` is the label of the button that says yes.
pub data Question { title: Text, detail: Text, accept: Text }

pub fn Question.ask(self) -> Bool {
  await dialog.confirm(@title, detail: @detail, accept: @accept)
}
