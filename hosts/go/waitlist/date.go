package waitlist

// #include "library.h"
import "C"

import (
	"fmt"
	"time"
)

// A Date is a day on the village's calendar. In a result, the zero Date means that there is none.
type Date struct {
	Year  int
	Month time.Month
	Day   int
}

// DateOf returns the day of t, in t's own time zone.
func DateOf(t time.Time) Date {
	year, month, day := t.Date()
	return Date{year, month, day}
}

func (d Date) String() string { return fmt.Sprintf("%04d-%02d-%02d", d.Year, d.Month, d.Day) }

func (c *call) date(d Date) *C.waitlist_Date {
	if d.Year < 0 || d.Year > 9999 || DateOf(time.Date(d.Year, d.Month, d.Day, 0, 0, 0, 0, time.UTC)) != d {
		c.invalid("%v isn't a date", d)
	}
	date := alloc[C.waitlist_Date](c, 1)
	*date = C.waitlist_Date{year: C.int64_t(d.Year), month: C.int64_t(d.Month), day: C.int64_t(d.Day)}
	return date
}

func goDate(d *C.waitlist_Date) Date { return Date{int(d.year), time.Month(d.month), int(d.day)} }
