// A batch of requests with three columns, for the tests that search one.

import covering { Column, Condition, Field, Search }
import covering/gaps
import ./helpers { column_of, delays }

pub data Request { status: Int? = 200, delay: Int? = none, region: Text = "eu" }
pub data Batch { status: Column<Int>, delay: Column<Int>, region: Column<Text> }

// Every batch has the same six regions.
pub fn Batch.new(status: Column<Int>, delay: Column<Int>) -> Batch {
  regions: List<Text?> = ["eu", "eu", "eu", "eu", "eu", "us"]
  Batch { status, delay, region: column_of(regions, 2, gaps.texts) }
}

pub fn statuses() -> Column<Int> { column_of([200, 200, 200, 500, 500, 503], 2) }

pub fn sample() -> Batch { Batch(statuses(), delays()) }

fn statuses_in(batch: Batch) -> Column<Int> { batch.status }
fn delays_in(batch: Batch) -> Column<Int> { batch.delay }
fn regions_in(batch: Batch) -> Column<Text> { batch.region }

pub fn status_of(request: Request) -> Int? { request.status }
pub fn delay_of(request: Request) -> Int? { request.delay }
fn region_of(request: Request) -> Text? { request.region }

pub fn status(condition: Condition<Int>) -> Search<Batch, Request> {
  Field(statuses_in, status_of).matching(condition)
}

pub fn delay(condition: Condition<Int>) -> Search<Batch, Request> {
  Field(delays_in, delay_of).matching(condition)
}

pub fn region(name: Text) -> Search<Batch, Request> {
  Field(regions_in, region_of).matching(Condition.equal_to(name))
}
