{
  "start": "2027-01-01",
  "days": 6,
  "reserve_days": 2,
  "urgent_days": 1,
  "magnets": [
    {"name": "nmr", "capacity": 100, "level": 60, "minimum": 20, "boil_off_per_day": 12,
     "transfer_loss_percent": 20, "recovered_percent": 100, "fill_every_days": 30}
  ],
  "experiments": [
    {"name": "rig", "capacity": 10, "level": 3, "minimum": 2, "boil_off_per_day": 1,
     "transfer_loss_percent": 0, "recovered_percent": 0, "fill_every_days": 30}
  ],
  "campus_flasks": [{"capacity": 50, "boil_off_per_day": 0}],
  "recovery": {
    "bag": 10,
    "cylinders": 100,
    "fill_hours": 2,
    "flask_recovered_percent": 100,
    "compressor": {"litres_per_day": 24},
    "liquefier": {"litres_per_day": 6, "cost_per_litre": 2}
  },
  "suppliers": [
    {"name": "gasco", "flask_litres": 100, "heel": 5, "flask_boil_off_per_day": 0,
     "price_per_litre": 30, "delivery_fee": 200, "rent_per_flask_day": 4, "lead_days": 2}
  ],
  "plans": [
    {"name": "one", "orders": [{"supplier": "gasco", "first": "2027-01-01", "flasks": 1}],
     "first_fill": "2027-01-03"},
    {"name": "none", "orders": [], "first_fill": "2027-01-03"}
  ],
  "scenarios": [{"name": "late", "late_days": 1}]
}
