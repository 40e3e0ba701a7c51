// The article that the page opens with. The city and its figures are invented. Each story has a
// clue to its chart, and a temptation to overlook it.
import ./rules/amounts { Amount }
import ./rules/lesson { Lesson, Passage }
import ./rules/sketch { Series, Year }

pub const article = Lesson(
  "What happened next in Saltmere?",
  "Saltmere is a harbor city that doesn’t exist, so you can’t look it up. Each of its six charts "
    + "stops halfway. Read the story, draw what you believe came next, and then face the evidence.",
  [bypass, rents, schools, burglaries, otters, census],
)

fn series(from: Year, known: [F64], hidden: [F64], years_apart: Int = 1) -> Series {
  values = (known + hidden).map(value => {
    Amount((value * F64(amounts.one)).round().to_int() else panic("the figures are small"))
  })

  years = List.filled_by(values.size, i => Year(from + i * years_apart))
  Series.split(years, values, known.size) else panic("each half has enough years")
}

const bypass = Passage {
  title: "The road that would end traffic",
  story: "For ten years, the drive across town got slower every year. Then in 2011 the mayor cut "
    + "the ribbon on a six-lane bypass, and the jams melted. It was such a pleasure to drive that "
    + "builders began buying up the fields at its far end.",
  measure: "Time to drive across town in the rush hour",
  unit: "min",
  series: series(
    2000,
    [19.0, 20.0, 21.0, 22.5, 24.0, 25.0, 27.0, 28.5, 30.0, 31.0, 32.0, 28.5, 25.5],
    [23.0, 21.5, 21.0, 22.0, 23.5, 25.5, 27.5, 29.0, 31.0, 32.5, 33.5, 34.0],
  ),
  explanation: "The relief lasted until 2015. A fast road invites trips that nobody used to make, "
    + "and the new suburbs filled it up. By 2022, the drive was slower than before the bypass. "
    + "Planners call this induced demand.",
}

const rents = Passage {
  title: "The robots move in",
  story: "In 2010, a robotics firm took over the old rope works and began hiring three thousand "
    + "engineers. Rents jumped, and the Saltmere Courier warned that they would double. On page "
    + "nine, it noted that the council had voted to allow apartments on any street.",
  measure: "Monthly rent for two bedrooms, allowing for inflation",
  unit: "$",
  series: series(
    2000,
    [810.0, 815.0, 830.0, 835.0, 850.0, 870.0, 880.0, 900.0, 905.0, 915.0, 970.0, 1060.0, 1150.0],
    [
      1190.0, 1215.0, 1230.0, 1240.0, 1245.0, 1240.0, 1250.0, 1255.0, 1250.0, 1260.0, 1265.0,
      1270.0,
    ],
  ),
  explanation: "Page nine was the bigger story. The first new apartments opened in 2013, and after "
    + "that, homes were built about as fast as people arrived. Rents rose by a tenth in twelve years.",
}

const schools = Passage {
  title: "No room in the classroom",
  story: "By 2012, the primary schools were holding lessons in the corridors, and the council drew "
    + "up plans for four more. Children here start at five and leave at eleven. The maternity ward "
    + "had its busiest year in 2009, and has been quieter every year since.",
  measure: "Children in the city’s primary schools",
  unit: "pupils",
  series: series(
    2000,
    [
      6100.0, 6080.0, 6150.0, 6210.0, 6330.0, 6420.0, 6590.0, 6740.0, 6930.0, 7100.0, 7310.0,
      7500.0, 7720.0,
    ],
    [
      7950.0, 8160.0, 8330.0, 8450.0, 8500.0, 8390.0, 8170.0, 7880.0, 7560.0, 7250.0, 6980.0,
      6760.0,
    ],
  ),
  explanation: "The babies of 2009 were halfway through school in 2017, and that was the peak. The "
    + "turn was on record at the maternity ward eight years before it reached the classrooms. Two "
    + "of the four new schools are now for sale.",
}

const burglaries = Passage {
  title: "A city that locks its doors",
  story: "In 2012, the Courier began printing every break-in on a weekly map. Doorbell cameras "
    + "followed, and their clips filled the neighborhood chats. In every survey since, most "
    + "residents have said that burglary is getting worse.",
  measure: "Burglaries in a year",
  unit: "break-ins",
  series: series(
    2000,
    [
      1480.0, 1440.0, 1450.0, 1370.0, 1310.0, 1290.0, 1220.0, 1160.0, 1170.0, 1090.0, 1040.0,
      1050.0, 1070.0,
    ],
    [1010.0, 950.0, 920.0, 850.0, 830.0, 760.0, 720.0, 640.0, 650.0, 600.0, 570.0, 540.0],
  ),
  explanation: "Burglary halved. What rose was the number of burglaries that each person heard "
    + "about. We judge how common a thing is by how easily an example comes to mind, and the "
    + "cameras supplied the examples.",
}

const otters = Passage {
  title: "The last day of the dye works",
  story: "The dye works drained into the River Sele for a century, and its poisons settled in the "
    + "mud, where the eels feed. Otters eat the eels. When the works closed in 2012, the water ran "
    + "clear within a month, and the town threw a party on the bank.",
  measure: "Otters counted on the river each spring",
  unit: "otters",
  series: series(
    2000,
    [92.0, 90.0, 85.0, 83.0, 78.0, 76.0, 70.0, 67.0, 65.0, 59.0, 56.0, 52.0, 48.0],
    [43.0, 37.0, 33.0, 28.0, 24.0, 22.0, 20.0, 23.0, 28.0, 35.0, 44.0, 55.0],
  ),
  explanation: "The water was clean, but the mud wasn’t. The otters went on dwindling until 2019, "
    + "when fresh silt had buried the worst of it. Anyone who judged the closure after five years "
    + "would have called it a failure.",
}

const census = Passage {
  title: "The herring years",
  story: "Long before the robots, there were herring. In 1950, the fleet had new engines and finer "
    + "nets, and landed the largest catch in its history. Half the city worked in fish. A few old "
    + "skippers grumbled that they had to sail further out each season.",
  measure: "Population at each census",
  unit: "thousand",
  series: series(
    1880,
    [31.0, 38.0, 47.0, 58.0, 66.0, 77.0, 85.0, 98.0],
    [109.0, 92.0, 71.0, 60.0, 68.0, 81.0, 95.0],
    years_apart: 10,
  ),
  explanation: "Better boats hid a shrinking stock until it was gone. The census of 1960 caught the "
    + "city at its largest, and by 1990 it had lost nearly half its people. Cheap houses by the sea "
    + "slowly drew others in.",
}
