{
  "name": "Maple Street Elementary School",
  "phone": "555-0100",
  "calendar": {
    "year": { "from": "2024-09-03", "to": "2025-06-13" },
    "closed": [
      { "from": "2024-11-28", "to": "2024-11-29" },
      { "from": "2024-12-23", "to": "2025-01-03" }
    ]
  },
  "morning_ends": "12:00",
  "window_days": 30,
  "letters": [
    {
      "title": "Attendance reminder",
      "half_days": 4,
      "response_days": 10,
      "text": "Every day at school matters. If there was a reason for these absences, or if our records are wrong, please send us a note so that we can put them right."
    },
    {
      "title": "Attendance warning",
      "half_days": 10,
      "response_days": 10,
      "text": "We have written to you about attendance before, and we are still concerned. Please contact us to arrange a meeting about how we can help."
    },
    {
      "title": "Final attendance notice",
      "half_days": 20,
      "response_days": 7,
      "text": "This follows our earlier letters. Unless we hear from you, we will have to refer the matter to the district's attendance officer."
    }
  ]
}
