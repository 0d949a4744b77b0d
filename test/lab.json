{
  "start": "2027-03-01",
  "days": 42,
  "reserve_days": 7,
  "magnets": [
    {"name": "NMR", "capacity": 100, "level": 60, "minimum": 20, "boil_off_per_day": 2,
     "transfer_loss_percent": 20, "recovered_percent": 100, "fill_every_days": 14}
  ],
  "experiments": [
    {"name": "Rig", "capacity": 60, "level": 40, "minimum": 10, "boil_off_per_day": 5,
     "transfer_loss_percent": 20, "recovered_percent": 100, "fill_every_days": 7}
  ],
  "campus_flasks": [{"capacity": 100, "level": 30, "boil_off_per_day": 0.5}],
  "recovery": {
    "bag": 8,
    "cylinders": 100,
    "fill_hours": 3,
    "flask_recovered_percent": 100,
    "compressor": {"litres_per_day": 24},
    "liquefier": {"litres_per_day": 3, "cost_per_litre": 2}
  },
  "suppliers": [
    {"name": "Gasco", "flask_litres": 50, "heel": 2, "flask_boil_off_per_day": 0.5,
     "price_per_litre": 40, "delivery_fee": 100, "rent_per_flask_day": 2, "lead_days": 3,
     "max_flasks": 4}
  ],
  "plans": [
    {"name": "nothing", "orders": []},
    {"name": "lean", "orders": [
      {"supplier": "Gasco", "first": "2027-03-01", "every_days": 14, "top_up_to": 40}]},
    {"name": "steady", "orders": [
      {"supplier": "Gasco", "first": "2027-03-01", "every_days": 7, "top_up_to": 100}]},
    {"name": "weekly", "orders": [
      {"supplier": "Gasco", "first": "2027-03-01", "every_days": 7, "top_up_to": 150,
       "vary": {"top_up_to": [0, 62.5, 100], "every_days": [7, 14]}}],
     "vary": {"stagger_days": [0, 3]}}
  ],
  "limits": {"max_idle_days": 0, "min_reserve_days": 30, "min_left": 250},
  "scenarios": [{"name": "late", "late_days": 10, "limits": {"max_idle_days": 7}}]
}
