{
  "title": "Willkommen bei $t(brand)",
  "imprint": "Impressum",
  "sale": { "banner": "Frühlingsangebote!" }
}
