// Some well-known dictionaries, for a librarian to start an empty catalog with.
import ./work { Work }

pub fn all() -> List<Work> {
  [
    Work {
      title: "The Oxford English Dictionary",
      edition: "Simpson and Weiner. 2nd edition, Oxford, 1989",
      language: "English",
      volume_count: 20,
      headwords: [
        "A–Bazouki", "B.B.C.–Chalypsography", "Cham–Creeky", "Creel–Duzepere", "Dvandva–Follis",
        "Follow–Haswed", "Hat–Intervacuum", "Interval–Looie", "Look–Mouke", "Moul–Ovum",
        "Ow–Poisant", "Poise–Quelt", "Quemadero–Roaver", "Rob–Sequyle", "Ser–Soosy", "Soot–Styx",
        "Su–Thrivingly", "Thro–Unelucidated", "Unemancipated–Wau-wau", "Wave–Zyxt",
      ],
    },
    Work {
      title: "The English Dialect Dictionary",
      edition: "Joseph Wright. London, 1898–1905",
      language: "English",
      volume_count: 6,
      headwords: ["A–C", "D–G", "H–L", "M–Q", "R–S", "T–Z"],
    },
    Work {
      title: "Deutsches Wörterbuch",
      edition: "Jacob and Wilhelm Grimm. dtv reprint, Munich, 1984",
      language: "German",
      volume_count: 33,
    },
    Work {
      title: "Dictionnaire de l'ancienne langue française",
      edition: "Frédéric Godefroy. Paris, 1881–1902",
      language: "French",
      volume_count: 10,
    },
    Work {
      title: "Diccionario crítico etimológico castellano e hispánico",
      edition: "Corominas and Pascual. Madrid, 1980–1991",
      language: "Spanish",
      volume_count: 6,
      headwords: ["A–Ca", "Ce–F", "G–Ma", "Me–Re", "Ri–X", "Y–Z, Índices"],
    },
    Work {
      title: "A Dictionary of the Older Scottish Tongue",
      edition: "Craigie, Aitken and others. 1931–2002",
      language: "Scots",
      volume_count: 12,
    },
  ]
}
