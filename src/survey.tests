fn survey_of(sheet: Sheet) -> Survey { Survey.of(sheet, sheet.widest) }

// The columns count from 1 here.
fn found_in(text: Str) -> Text {
  survey_of(Sheet.new(copy text.bytes))
    .date_columns()
    .map(dates => "{dates.start + 1}-{dates.end}")
    .join(" ")
}

test found_in {
  "É240131X 31-JAN-2024"                        => "2-7 10-20"
  "2024012024-01-01 #20240131"                  => ""
  " 4/9/24\n4/10/24\nN/A\n\n"                   => "1-7"
  "4/10/24\nN/A\n"                              => ""
  "1/2/24\n       1/3/24\n"                     => "1-6 8-13"
  "1/2/24 1/3/24\n1/2/24\n       1/3/24\n"      => "1-6 8-13"
  "1/2/24\n1/2/24\n 1/2/24\n"                   => "1-7"
  "1/2/24X\n1/2/24X\n1/2/24\n1/2/24\n 1/2/24\n" => "1-6"
}

expect date_kinds.all(((kind, _)) => shortest_date <= kind.pattern.size <= longest_date)

// No date that these make touches a digit, or has another inside it.
const pieces = [" ", "  ", "       ", "X", "N/A", " 1/2/99 ", "X1/2/99X", "X3-JAN-99 ", " 990131X"]

type Picks = List<u8> where it.size <= 4
type Rows = List<Picks> where it.size <= 6

test "a survey agrees with the guess on any columns, and leaves no date column aside" (rows: Rows) {
  text = rows.map(row => row.map(pick => pieces[pick % pieces.size]).join("") + "\n").join("")
  sheet = Sheet.new(text.into_bytes())
  survey = survey_of(sheet)
  found = survey.date_columns()
  for start in 0..sheet.widest {
    for end in start + 1..=sheet.widest {
      is_date = Tally.of(sheet, start, end).guess().is_date()
      expect survey.is_date(Columns { start, end }) == is_date
      if is_date {
        expect found.any(dates => dates.start < end and start < dates.end)
      } else {
        expect not found.has(Columns { start, end })
      }
    }
  }
}
