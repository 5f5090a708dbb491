//! A check's time may grow in step with the schema, but no faster. `--nocapture` shows the times.
mod timing;

use importer::shorthand::*;
use std::collections::BTreeMap;
use stet_recordcheck::{Relation, Schema, Shape, Value, ALL_REPAIRS};
use timing::takes_under;

const SMALL: usize = 20;
const GROWTH: usize = 16;

/// Sixteen times the schema should take 16 times as long, and its square would take 256. The bound
/// is midway, which leaves room for a busy machine.
fn expect_steady_growth(label: &str, schema_of_size: impl Fn(usize) -> Schema, sent: &Value) {
    let schemas = [SMALL, SMALL * GROWTH].map(schema_of_size);
    expect_steady_times(label, &schemas, |schema| {
        schema.check_with_limit(sent, i64::MAX).unwrap();
    });
    expect_steady_times(&format!("{label}, with repairs"), &schemas, |schema| {
        schema.check_with_repairs_and_limit(sent, &ALL_REPAIRS, i64::MAX).unwrap();
    });
}

fn expect_steady_times(label: &str, schemas: &[Schema; 2], check: impl Fn(&Schema)) {
    let [small, large] = schemas;
    let is_steady = takes_under(label, 4 * GROWTH as u32, 3, || check(small), || check(large));
    assert!(is_steady, "{label}: the time grows faster than the schema");
}

/// Every alternative has an `op` of its own, and a list of `args`, whose shape may depend on the
/// alternative's position. The other definitions are as large as there are alternatives.
fn rule_schema(size: usize, argument: impl Fn(usize) -> Shape) -> Schema {
    let words = || (0..size).map(|at| format!("op{at}"));
    let rules = words().enumerate().map(|(at, op)| {
        let args = defaulted("args", list_shape(argument(at), 0), Value::List(vec![]));
        record_shape(vec![tag("op", &op), args])
    });

    let ranges = (1..=size).map(|at| integer_shape(at as i64, at as i64));
    let fields = words().map(|name| required(&name, Shape::Null));
    let definitions = BTreeMap::from([
        ("Rule".into(), Shape::Either(rules.collect())),
        ("Ranges".into(), Shape::Either(ranges.collect())),
        ("Code".into(), Shape::OneOf(words().map(|word| text(&word)).collect())),
        ("Wide".into(), record_shape(fields.collect())),
    ]);

    Schema::compile(&named("Rule"), &definitions).unwrap()
}

fn rule_of(args: Vec<Value>) -> Value {
    record([("op", text("op0")), ("args", Value::List(args))])
}

#[test]
fn alternatives_that_contain_each_other_do_not_square_the_time() {
    let sent = rule_of(vec![record([]); 200]);
    expect_steady_growth("empty rules", |size| rule_schema(size, |_| named("Rule")), &sent);
}

#[test]
fn no_shared_definition_squares_the_time_for_any_sort_of_value() {
    let values = [
        Value::Null,
        Value::Int(-1),
        text("unknown"),
        text("OP1"),
        text("1"),
        text("-1"),
        text("true"),
        Value::List(vec![]),
        record([]),
        record([("op", text("op1"))]),
        record([("op", text("OP1"))]),
        record([("op", text("unknown"))]),
        record([("args", Value::List(vec![record([])]))]),
    ];

    for name in ["Rule", "Ranges", "Code", "Wide"] {
        let uses: [(&str, &dyn Fn(usize) -> Shape); 3] = [
            ("alone", &|_| named(name)),
            ("or null", &|_| Shape::Either(vec![Shape::Null, named(name)])),
            ("or a list", &|at| Shape::Either(vec![named(name), list_shape(Shape::Bool, at)])),
        ];

        for (how, argument) in uses {
            for value in &values {
                let label = format!("{name} {how}, {value:?}");
                let sent = rule_of(vec![value.clone(); 50]);
                expect_steady_growth(&label, |size| rule_schema(size, argument), &sent);
            }
        }
    }
}

#[test]
fn comparisons_and_blanks_in_fields_that_share_a_definition_do_not_square_the_time() {
    let schema_of_size = |size| {
        let alternative = |_| {
            let fields = ["a", "b"].map(|name| defaulted(name, named("Ranges"), Value::Int(1)));
            comparing(fields.into(), "a", Relation::AtMost, "b")
        };

        rule_schema(size, alternative)
    };

    let sent = rule_of(vec![record([("a", text("")), ("b", text("2"))]); 50]);
    expect_steady_growth("comparisons", schema_of_size, &sent);
}

#[test]
fn needs_among_fields_that_share_a_definition_do_not_square_the_time() {
    let schema_of_size = |size| {
        let alternative = |_| {
            let fields = ["a", "b"].map(|name| optional(name, named("Ranges")));
            needing(fields.into(), "b", "a")
        };

        rule_schema(size, alternative)
    };

    let sent = rule_of(vec![record([("a", text("")), ("b", text("2"))]); 50]);
    expect_steady_growth("needs", schema_of_size, &sent);
}
