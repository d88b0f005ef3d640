{
  "brand": "Acme",
  "title": "Welcome to $t(brand)",
  "cart": { "items_one": "One item", "items_other": "{{count}} items" },
  "errors": { "declined": "Your card was declined", "offline": "You're offline" },
  "sale": {
    "banner": "Spring sale! $t(sale.days, {\"count\": {{days}} })",
    "days_one": "Last day",
    "days_other": "{{count}} days left"
  }
}
