// The words that the sample office is made of. The people are invented, and so are the reply times.

// `typical_days` is the median of the reply times that are drawn, and `lost` is the share of
// inquiries that never get an answer.
pub table Bureau | full_name: Str                         | typical_days: F64 | lost: F64 | weight: F64 {
  ssa            | "Social Security Administration"       | 24.0              | 0.07      | 27.0
  va             | "Department of Veterans Affairs"       | 33.0              | 0.07      | 21.0
  uscis          | "Citizenship and Immigration Services" | 55.0              | 0.05      | 22.0
  irs            | "Internal Revenue Service"             | 42.0              | 0.06      | 16.0
  state          | "Department of State"                  | 9.0               | 0.02      | 12.0
  opm            | "Office of Personnel Management"       | 45.0              | 0.1       | 1.5
}

pub table matters(bureau: Bureau) -> [Str; 4] {
  :ssa   => ["Disability appeal has no hearing date", "Retirement payments stopped", "Survivor benefits not started", "Overpayment notice in dispute"]
  :va    => ["Disability rating under review", "GI Bill housing payment missing", "Community care referral stalled", "Caregiver stipend denied"]
  :uscis => ["Work permit renewal overdue", "Green card lost in the mail", "No date for citizenship interview", "Petition for spouse stalled"]
  :irs   => ["Refund held for identity check", "Amended return not processed", "Payment credited to the wrong year", "Lien not released after payment"]
  :state => ["Passport renewal delayed", "Visa interview for a parent", "Birth abroad not yet registered", "Name wrong on new passport"]
  :opm   => ["Federal pension not finalized", "Survivor annuity delayed", "Health premium taken twice", "Service years miscounted"]
}

pub table hardship(bureau: Bureau) -> Str {
  :ssa   => "Eviction hearing"
  :va    => "Surgery scheduled"
  :uscis => "Job offer lapses"
  :irs   => "Foreclosure sale"
  :state => "Flight to see an ill parent"
  :opm   => "Health coverage ends"
}

pub const answers: List<Text> = [
  "The request was approved, and a notice is in the mail.",
  "The record has been corrected.",
  "They need one more document, and will write to ask for it.",
  "The file has gone to a reviewer for a decision this month.",
]

// The two counts have no common factor, so stepping through both repeats no name.
const first_names: List<Text> = [
  "Alma", "Bernard", "Celia", "Darnell", "Elena", "Farid", "Grace", "Hector", "Imani", "Joon",
  "Keisha", "Luis", "Marta", "Nadia", "Owen", "Priya", "Quentin", "Rosa", "Samuel", "Thuy",
  "Ursula", "Victor", "Wanda", "Yusuf", "Zoe", "Arturo", "Beth", "Cyrus", "Dolores",
]

const last_names: List<Text> = [
  "Okafor", "Lindqvist", "Ramirez", "Whitfield", "Nguyen", "Haddad", "Kowalski", "Begay", "Osei",
  "Castellano", "Park", "Thibodeaux", "Mehta", "Brennan", "Abara", "Delgado", "Fischer", "Yamamoto",
  "Pruitt", "Santos", "Novak", "Greer", "Tesfaye",
]

pub fn name(number: Size) -> Text {
  "{first_names[number * 11 % first_names.size]} {last_names[number * 7 % last_names.size]}"
}
