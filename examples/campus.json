{
  "start": "2027-02-01",
  "days": 364,
  "reserve_days": 21,
  "fill_days": ["Monday", "Tuesday", "Wednesday", "Thursday", "Friday"],

  "magnets": [
    {"name": "NMR 400", "capacity": 60, "level": 45, "minimum": 15, "boil_off_per_day": 0.45,
     "transfer_loss_percent": 25, "recovered_percent": 0, "fill_every_days": 56},
    {"name": "NMR 800", "capacity": 400, "level": 360, "minimum": 200, "boil_off_per_day": 3.5,
     "transfer_loss_percent": 18, "recovered_percent": 96, "fill_every_days": 28},
    {"name": "FT-ICR", "capacity": 200, "level": 170, "minimum": 60, "boil_off_per_day": 3,
     "transfer_loss_percent": 18, "recovered_percent": 92, "fill_every_days": 28},
    {"name": "MRI", "capacity": 350, "level": 320, "minimum": 120, "boil_off_per_day": 4,
     "transfer_loss_percent": 15, "recovered_percent": 94, "fill_every_days": 28}
  ],
  "experiments": [
    {"name": "Fridge", "capacity": 140, "level": 130, "minimum": 25, "boil_off_per_day": 11,
     "transfer_loss_percent": 15, "recovered_percent": 90, "fill_every_days": 7},
    {"name": "STM", "capacity": 100, "level": 95, "minimum": 10, "boil_off_per_day": 8,
     "transfer_loss_percent": 20, "recovered_percent": 88, "fill_every_days": 7}
  ],

  "campus_flasks": [{"count": 3, "capacity": 150, "level": 100, "boil_off_per_day": 1.2}],
  "recovery": {
    "bag": 22,
    "cylinders": 400,
    "in_cylinders": 100,
    "fill_hours": 3,
    "flask_recovered_percent": 95,
    "compressor": {"litres_per_day": 80, "breakdowns": {"every_days": 150, "up_to_days": 7}},
    "liquefier": {"litres_per_day": 36, "cost_per_litre": 3.5,
                  "breakdowns": {"every_days": 180, "up_to_days": 21}}
  },

  "suppliers": [
    {"name": "National", "flask_litres": 250, "heel": 10, "flask_boil_off_per_day": 2.5,
     "price_per_litre": 38, "delivery_fee": 350, "rent_per_flask_day": 6, "lead_days": 10,
     "delays": {"percent": 25, "up_to_days": 14}, "max_flasks": 4, "on_hand": [140]},
    {"name": "Spot", "flask_litres": 100, "heel": 5, "flask_boil_off_per_day": 1.2,
     "price_per_litre": 62, "delivery_fee": 200, "rent_per_flask_day": 8, "lead_days": 4,
     "delays": {"percent": 10, "up_to_days": 5}, "max_flasks": 2}
  ],

  "plans": [
    {"name": "bulk", "orders": [
      {"supplier": "National", "first": "2027-02-05", "every_days": 84, "flasks": 3}]},
    {"name": "top-up", "orders": [
      {"supplier": "National", "first": "2027-02-05", "every_days": 14, "top_up_to": 300}]},
    {"name": "staggered", "stagger_days": 3, "orders": [
      {"supplier": "National", "first": "2027-02-05", "every_days": 14, "top_up_to": 300}]},
    {"name": "backup", "stagger_days": 3, "vary": {"stagger_days": [2, 3, 5]}, "orders": [
      {"supplier": "National", "first": "2027-02-05", "every_days": 14, "top_up_to": 300,
       "vary": {"every_days": [14, 28], "top_up_to": [100, 200, 300]}},
      {"supplier": "Spot", "first": "2027-02-02", "every_days": 7, "top_up_to": 120,
       "vary": {"top_up_to": [0, 60, 120]}}]}
  ],

  "scenarios": [
    {"name": "late", "suppliers": ["National"], "late_days": 30},
    {"name": "rationed", "flasks_per_month": 1},
    {"name": "cut off", "suppliers": ["National"], "from": "2027-04-01", "until": "2027-12-31",
     "flasks_per_month": 0}
  ]
}
