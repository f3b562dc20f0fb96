// An invented valley to try the page on. It's written as sheets, which also serve as examples.
import time { Date }
import ./bookmobile { Bookmobile }
import ./route { Route }
import ./sheets { Sheet }

fn day(today: Date, offset: Int) -> Date {
  today.plus_days(offset) else panic("the clock is far from the calendar's ends")
}

fn route_sheet(today: Date) -> Text {
  """
    stop,date,note
    Alder Ford,{today},9:00 at the general store
    Millrace,{today},10:15 at the school gate
    Quarry Hill,{today},11:30 at the fire hall
    Heron Landing,{today},1:15 at the ferry ramp
    Two Churches,{today},2:30 on the green
    Larkspur,{today},3:45 at the grange
    Pine Hollow,{day(today, 7)},10:00 at the post office
    Saltmarsh,{day(today, 7)},1:00 at the boatyard
    """
}

const readers_sheet = """
  reader,stop,alternate,phone
  Mabel Okafor,Alder Ford,Millrace,555-0101
  Tom Reddick,Alder Ford,,555-0102
  June Whitlock,Alder Ford,Pine Hollow,555-0103
  Ines Carvalho,Millrace,Quarry Hill,555-0104
  Walt Dunning,Millrace,,555-0105
  Hattie Boone,Quarry Hill,Two Churches,555-0106
  Otis Lindqvist,Quarry Hill,,555-0107
  Priya Raman,Quarry Hill,Pine Hollow,555-0108
  Cal Yazzie,Heron Landing,Larkspur,555-0109
  Nora Finch,Heron Landing,,555-0110
  Eli Stoltz,Two Churches,Larkspur,555-0111
  Rosa Medina,Larkspur,Saltmarsh,555-0112
  Gus Tremblay,Pine Hollow,Alder Ford,555-0113
  Wen Liu,Saltmarsh,,555-0114
  """

fn reservations_sheet(today: Date) -> Text {
  """
    reader,title,author,reserved
    Gus Tremblay,Braiding Sweetgrass,Robin Wall Kimmerer,{day(today, -49)}
    Cal Yazzie,Braiding Sweetgrass,Robin Wall Kimmerer,{day(today, -42)}
    Ines Carvalho,Braiding Sweetgrass,Robin Wall Kimmerer,{day(today, -14)}
    Otis Lindqvist,Lonesome Dove,Larry McMurtry,{day(today, -40)}
    Rosa Medina,Lonesome Dove,Larry McMurtry,{day(today, -28)}
    Eli Stoltz,The Wild Robot,Peter Brown,{day(today, -20)}
    Mabel Okafor,Gilead,Marilynne Robinson,{day(today, -14)}
    June Whitlock,Charlotte's Web,E. B. White,{day(today, -9)}
    Walt Dunning,True Grit,Charles Portis,{day(today, -14)}
    Hattie Boone,Piranesi,Susanna Clarke,{day(today, -28)}
    Otis Lindqvist,The Overstory,Richard Powers,{day(today, -14)}
    Priya Raman,Kindred,Octavia E. Butler,{day(today, -12)}
    Nora Finch,H Is for Hawk,Helen Macdonald,{day(today, -14)}
    Rosa Medina,Piranesi,Susanna Clarke,{day(today, -5)}
    Rosa Medina,Beloved,Toni Morrison,{day(today, -14)}
    Wen Liu,Pachinko,Min Jin Lee,{day(today, -7)}
    """
}

fn due_back_sheet(today: Date) -> Text {
  """
    barcode,title,author,reader,due
    B101,Braiding Sweetgrass,Robin Wall Kimmerer,Mabel Okafor,{today}
    B102,The Hobbit,J. R. R. Tolkien,Tom Reddick,{day(today, -14)}
    B103,The Wild Robot,Peter Brown,Ines Carvalho,{today}
    B104,Rebecca,Daphne du Maurier,Hattie Boone,{today}
    B105,Lonesome Dove,Larry McMurtry,Nora Finch,{today}
    B106,Hatchet,Gary Paulsen,Eli Stoltz,{today}
    B107,Braiding Sweetgrass,Robin Wall Kimmerer,Rosa Medina,{today}
    B108,My Ántonia,Willa Cather,Gus Tremblay,{day(today, 7)}
    """
}

const shelves_sheet = """
  barcode,title,author
  B201,Gilead,Marilynne Robinson
  B202,Charlotte's Web,E. B. White
  B203,True Grit,Charles Portis
  B204,Piranesi,Susanna Clarke
  B205,The Overstory,Richard Powers
  B206,Kindred,Octavia E. Butler
  B207,H Is for Hawk,Helen Macdonald
  B208,Beloved,Toni Morrison
  B209,Pachinko,Min Jin Lee
  B210,Persuasion,Jane Austen
  B211,Watership Down,Richard Adams
  B212,"Salt, Fat, Acid, Heat",Samin Nosrat
  B213,Plainsong,Kent Haruf
  B214,Housekeeping,Marilynne Robinson
  B215,The Snowy Day,Ezra Jack Keats
  B216,Dune,Frank Herbert
  B217,Middlemarch,George Eliot
  B218,Silent Spring,Rachel Carson
  B219,Holes,Louis Sachar
  B220,The Big Sleep,Raymond Chandler
  B221,Ceremony,Leslie Marmon Silko
  B222,Matilda,Roald Dahl
  B223,Cannery Row,John Steinbeck
  B224,Circe,Madeline Miller
  B225,Owl Moon,Jane Yolen
  """

pub fn sheet_text(sheet: Sheet, today: Date) -> Text {
  match sheet {
    :route => route_sheet(today)
    :readers => readers_sheet
    :reservations => reservations_sheet(today)
    :due_back => due_back_sheet(today)
    :shelves => shelves_sheet
  }
}

// The van at its first stop, with its crates packed.
pub fn packed_van(today: Date) -> Bookmobile {
  var van = Bookmobile(Route(today))
  {
    for sheet in Sheet.all {
      _ = sheets.load(edit van, sheet, sheet_text(sheet, today), today)
    }

    for barcode in van.copies.keys() { van.repack(barcode) }
  } catch _ {
    panic("the sample is valid")
  }

  van
}

test "no row of the sample is skipped" {
  today = Date { year: 2027, month: 1, day: 8 }
  var van = Bookmobile(Route(today))
  for sheet in Sheet.all {
    expect sheets.load(edit van, sheet, sheet_text(sheet, today), today).skipped == []
  }
}
