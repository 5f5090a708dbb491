//! A check's time may grow in step with the schema, but no faster. `--nocapture` shows the times.
use importer::shorthand::*;
use std::{collections::BTreeMap, time::Instant};
use stet_recordcheck::{Schema, Shape, Value};

const SMALL: usize = 20;
const GROWTH: usize = 16;

/// Sixteen times the schema should take 16 times as long, and its square would take 256. The bound
/// is midway, which leaves room for a busy machine.
fn expect_steady_growth(label: &str, schema_of_size: impl Fn(usize) -> Schema, sent: &Value) {
    let schemas = [SMALL, SMALL * GROWTH].map(schema_of_size);
    let is_steady = (0..3).any(|_| {
        let [small, large] = schemas.each_ref().map(|schema| {
            let start = Instant::now();
            schema.check(sent).unwrap();
            start.elapsed()
        });

        println!("{label}: {small:?}, and then {large:?}");
        large < small * 4 * GROWTH as u32
    });

    assert!(is_steady, "{label}: the time grows faster than the schema");
}

fn rule() -> Shape {
    Shape::Named("Rule".into())
}

/// Every alternative has an `op` of its own, and a list of `args`.
fn rule_schema(alternatives: usize, argument: &Shape) -> Schema {
    let alternative = |at| {
        let args = defaulted("args", list_shape(argument.clone(), 0), Value::List(vec![]));
        record_shape(vec![tag("op", &format!("op{at}")), args])
    };

    let rules = Shape::Either((0..alternatives).map(alternative).collect());
    Schema::compile(&rule(), &BTreeMap::from([("Rule".into(), rules)])).unwrap()
}

#[test]
fn alternatives_that_contain_each_other_do_not_square_the_time() {
    let sent = record([("op", text("op0")), ("args", Value::List(vec![record([]); 200]))]);
    expect_steady_growth("empty rules", |size| rule_schema(size, &rule()), &sent);
}
