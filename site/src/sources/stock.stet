// The words that sources are invented from. No entry may be part of another that could be on the
// same source, or an answer could be read two ways. A test in stock.tests tries every pair.

pub const ethiopian_own_names: List<Text> = [
  "Abebe", "Birtukan", "Chaltu", "Dawit", "Eyob", "Fikru", "Girma", "Hiwot", "Kalkidan", "Lemlem",
  "Meron", "Netsanet", "Obsa", "Selamawit", "Tigist", "Worknesh", "Yohannes", "Zewditu",
]

pub const ethiopian_fathers: List<Text> = [
  "Alemu", "Assefa", "Ayana", "Bekele", "Berhane", "Desta", "Gemechu", "Haile", "Kebede",
  "Mekonnen", "Mulugeta", "Negash", "Tadesse", "Tesfaye", "Wolde",
]

// These are at home in Ethiopia and in Europe alike.
pub const shared_given_names: List<Text> = [
  "Daniel", "Elias", "Helen", "Lydia", "Martha", "Ruth", "Samuel",
]

pub const shared_second_names: List<Text> = [
  "Abraham", "Benjamin", "Gabriel", "Isaac", "Simon", "Thomas",
]

pub const given_names: List<Text> = [
  "Claire", "Grace", "Ingrid", "James", "Nora", "Oliver", "Victor",
]

pub const family_names: List<Text> = [
  "Brennan", "Kamau", "Lindqvist", "Moreau", "Okafor", "Whitfield",
]

pub const family_first_names: List<(Text, Text)> = [
  ("Choi", "Minji"), ("Huang", "Jian"), ("Kovács", "Eszter"), ("Nakamura", "Yumi"),
  ("Szabó", "Gergely"), ("Tanaka", "Hiroshi"), ("Zhou", "Xiaolin"),
]

// These are only in the lists to file a source in, so that nobody there can be taken for someone
// on the slip. No given name above starts with P or U.
pub const listed_fathers: List<Text> = ["Abate", "Demissie", "Gebre", "Regassa", "Seyoum", "Zewde"]
pub const listed_given_names: List<Text> = ["Peter", "Ursula"]

pub const listed_family_names: List<Text> = [
  "Álvarez", "Fischer", "Ionescu", "Özkan", "Rossi", "Woods",
]

pub const publishers: List<Text> = [
  "Wanza Books", "Kosso Tree Press", "Lantern House", "Meskel Daisy Books", "Tamarind Academic",
  "Finch Court Press", "Red Terrace Press", "Walia Scholarly Books",
]

pub const places: List<Text> = [
  "Addis Ababa", "Bahir Dar", "Hawassa", "Kampala", "Leiden", "Nairobi", "Oxford", "Uppsala",
]

pub const printers: List<Text> = [
  "Morning Star Printers",
  "Unity Offset",
  "Three Bridges Printworks",
  "Tsehay Litho",
]

pub const printing_towns: List<Text> = ["Adama", "Chennai", "Dire Dawa", "Mombasa", "Norwich"]

pub const universities: List<Text> = [
  "Addis Ababa University", "Arba Minch University", "Bahir Dar University", "Haramaya University",
  "Hawassa University", "Jimma University", "Mekelle University", "University of Gondar",
]

pub const districts: List<Text> = [
  "Ankober", "Bale", "Borana", "Chencha", "Gurage", "Kaffa", "Lasta", "Sidama", "Wolaita",
]

// A degree, with its name in full and the one that a candidate would hold already.
pub data Degree { short: Text, full: Text, earlier: Text }

const arts = Degree { short: "MA", full: "Master of Arts", earlier: "BA" }
const science = Degree { short: "MSc", full: "Master of Science", earlier: "BSc" }
pub const doctorate = Degree { short: "PhD", full: "Doctor of Philosophy", earlier: "MPhil" }

// Titles are kept by subject, so that those on one source belong together.
pub data Subject {
  series: Text,
  journal: Text,
  department: Text,
  degree: Degree,
  books: List<(Text, Text)>,
  papers: List<Text>,
  theses: List<Text>,
  sentences: List<Text>,
}

pub const subjects: List<Subject> = [
  Subject {
    series: "Studies in Rural Change",
    journal: "Highland Agriculture Review",
    department: "Department of Plant Sciences",
    degree: science,
    books: [
      ("Seed and Season", "How Smallholders Choose Their Crops"),
      ("The Patient Plough", "Oxen, Soil and Labour on the Plateau"),
      ("Under the Shade Trees", "Forest Coffee and Its Growers"),
    ],
    papers: [
      "Teff Yields after Late Rains", "Enset as a Store against Hunger",
      "Why Farmers Keep Old Barleys", "Beekeeping at the Forest Edge",
      "Terraces That Outlast Their Builders",
    ],
    theses: ["Adoption of Row Planting", "Honey Markets and Household Income"],
    sentences: [
      "A farmer who sows three varieties is buying insurance, and knows its price.",
      "The harvest was counted twice, once for the tax and once for the family.",
    ],
  },
  Subject {
    series: "Sources for the African Past",
    journal: "Red Sea Historical Quarterly",
    department: "Department of History and Heritage",
    degree: arts,
    books: [
      ("Salt Roads", "Caravans and Credit before the Railway"),
      ("Ink on Goatskin", "The Working Lives of Scribes"),
      ("The Moving Capital", "Royal Camps and Their Followers"),
    ],
    papers: [
      "Land Grants in the Margins of Gospels",
      "Tolls and Traders at the River Crossing",
      "What the Telegraph Clerks Knew",
      "Remembering the Great Famine",
      "Silver Thalers in Village Markets",
    ],
    theses: ["Oral Traditions of Settlement", "Weavers and Their Guilds"],
    sentences: [
      "A road was only as safe as the last promise made along it.",
      "What the chronicle leaves out, the market remembered.",
    ],
  },
  Subject {
    series: "Community Medicine Monographs",
    journal: "Rift Valley Journal of Nursing",
    department: "Department of Epidemiology",
    degree: science,
    books: [
      ("The Long Walk to the Clinic", "Distance and Survival in Childbirth"),
      ("Fever Lines", "Malaria on a Warming Mountain"),
      ("Care at the Doorstep", "Extension Workers Tell Their Stories"),
    ],
    papers: [
      "Bed Nets after the First Year", "Keeping Vaccines Cold without Power",
      "Who Returns for the Next Dose", "Iodised Salt in Remote Kitchens",
      "Midwives and the Mobile Phone",
    ],
    theses: ["Use of Antenatal Services", "Trachoma among Schoolchildren"],
    sentences: [
      "Mothers measured the journey in rivers crossed, and never in miles.",
      "Trust reached the village long before the medicine did.",
    ],
  },
  Subject {
    series: "Language and Society Library",
    journal: "Annals of Afroasiatic Linguistics",
    department: "Department of Literature and Folklore",
    degree: arts,
    books: [
      ("Wax, Gold and Chalk", "Poetry in the Classroom"),
      ("Many Tongues, One Market", "Everyday Talk among Strangers"),
      ("Learning the Fidel", "Children and Their Early Letters"),
    ],
    papers: [
      "Proverbs as Evidence in Court", "Borrowed Words on the Minibus",
      "Spelling Reform and Its Enemies", "Riddles That Teach Counting",
      "Politeness on Morning Radio",
    ],
    theses: ["Mother Tongue Instruction", "Wedding Songs and Social Memory"],
    sentences: [
      "A child who changes language at the school gate leaves half her questions outside.",
      "The listener is expected to finish what the speaker is too polite to say.",
    ],
  },
  Subject {
    series: "Earth and Climate Papers",
    journal: "Bulletin of Tropical Hydrology",
    department: "Department of Environmental Science",
    degree: science,
    books: [
      ("Where the Rivers Begin", "Wetlands of the High Country"),
      ("Islands of Green", "Church Forests and Their Keepers"),
      ("Borrowed Rain", "Sharing Water between Neighbours"),
    ],
    papers: [
      "Silt and the Life of Small Dams", "Fluoride in Deep Wells",
      "Counting Cranes on a Shrinking Lake", "Eucalyptus and the Failing Springs",
      "Reading Drought in Juniper Rings",
    ],
    theses: ["Gully Erosion and Land Cover", "Groundwater Recharge"],
    sentences: [
      "The spring did not fail in a dry year, but in the wet one that followed.",
      "Every gully begins as a footpath.",
    ],
  },
]

pub const thesis_subtitles: List<Text> = [
  "Evidence from Two Villages",
  "An Exploratory Survey",
  "Lessons from a Decade of Records",
]
