// The rows that the server saves. A form shows the message that follows each `where`.
import ../share/risk { Risk }
import ../share/wording { is_wording }

pub type UserName = Text
  where not it.is_blank() and it.char_count() <= 100, "Enter a name of up to 100 characters."

pub type Title = Text where is_wording(it, 120), "Name the hazard, in up to 120 characters."
pub type Place = Text where is_wording(it, 80), "Say where it is, in up to 80 characters."
pub type Description = Text where it.char_count() <= 2_000, "Keep this to 2,000 characters."

// What the officer writes about a hazard.
pub data Details { title: Title, place: Place, risk: Risk, description: Description }

pub data Hazard { details: Details, officer_id: Text, posted_at: Moment }
