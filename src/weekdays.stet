// The days of the week, as a site file names them.
import json { Json }
import time { Date }

pub type Weekday = monday | tuesday | wednesday | thursday | friday | saturday | sunday

Weekday is Json { casing = :pascal }

pub fn of(date: Date) -> Weekday { Weekday.all[date.weekday() - 1] }
