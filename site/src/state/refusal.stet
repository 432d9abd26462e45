// A change to a log that's refused fails with one of these, and leaves the log as it was.
pub table Refusal   | reason: Str {
  locked            | "This tab can’t change your logs until it’s reloaded, since one of its saves failed."
  figures_too_early | "This device’s date is earlier than the figures’. Check its clock."
  marking_too_early | "This device’s date is earlier than the log’s last morning. Check its clock."
  too_late_to_undo  | "That can no longer be undone."
}
