// What a reviewer is asked to look at, and what they may conclude.

pub table Check | label: Str              | hint: Str {
  bank          | "Bank balances"         | "The closing balances agree with the bank's own statements."
  opening       | "Opening balances"      | "They match last year's closing figures."
  giving        | "Collections and gifts" | "A sample was counted by two people, and banked in full."
  payments      | "Payments"              | "Those in a sample have invoices, and were approved."
  restricted    | "Restricted funds"      | "Money given for a purpose was spent on that purpose."
  totals        | "The annual statement"  | "It adds up, and agrees with the books."
}

pub table Finding | label: Str {
  in_order        | "All in order"
  suggestions     | "In order, with suggestions"
  concerns        | "Concerns to follow up"
}
