// The families that the numbered valleys draw on. The page adds an s to a name, and writes it on a
// small plate. Adding or moving one would change every valley.

pub const names: List<Text> = [
  "Abara", "Adler", "Aldana", "Bakker", "Banda", "Blake", "Brandt", "Bruno", "Cole", "Dahl",
  "Demir", "Diallo", "Doyle", "Dunn", "Eze", "Farah", "Ferro", "Frost", "Garcia", "Gill", "Hale",
  "Horvat", "Ito", "Iyer", "Jansen", "Joshi", "Kamau", "Keane", "Khan", "Kim", "Laine", "Lark",
  "Leung", "Marek", "Mori", "Moyo", "Nagy", "Ngata", "Ochoa", "Olsen", "Osei", "Park", "Patel",
  "Petrov", "Pike", "Rao", "Reed", "Rossi", "Said", "Sato", "Shaw", "Soto", "Thorn", "Toma", "Tran",
  "Ueda", "Vidal", "Ward", "Weber", "Wong", "Yang", "Young", "Zhou", "Zulu",
]

pub const trades: List<Text> = [
  "basket makers", "bell ringers", "bookbinders", "carpenters", "carters", "chandlers",
  "cider makers", "clock makers", "cobblers", "coopers", "fiddlers", "fishers", "glassblowers",
  "hatters", "herbalists", "lace makers", "lamplighters", "millers", "printers", "puppeteers",
  "rope makers", "saddlers", "sail makers", "shepherds", "soap makers", "storytellers", "tailors",
  "tanners", "thatchers", "tinkers", "weavers", "woodcarvers",
]
