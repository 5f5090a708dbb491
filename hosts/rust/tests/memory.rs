//! A record with very many errors or repairs mustn't exhaust the service's memory.
use importer::shorthand::*;
use std::collections::BTreeMap;
use stet_recordcheck::{
    stet, Outcome, Problem, RecordError, RecordShape, Relation, RepairOutcome, Schema, Shape, Step,
    UnknownFields, Value, ALL_REPAIRS,
};

fn check_within(bytes: u64, schema: &Schema, sent: &Value) -> Result<Outcome, stet::CallError> {
    stet::Limits::new().memory(bytes).run(|| schema.check(sent))
}

#[test]
fn a_deep_order_with_very_many_errors_fits_in_256_mb() {
    let item = record_shape(vec![
        required("sku", text_shape(1, 20)),
        defaulted("parts", list_shape(named("Item"), 0), Value::List(vec![])),
    ]);

    let schema = Schema::compile(&named("Item"), &BTreeMap::from([("Item".into(), item)])).unwrap();
    let kit = |parts| record([("sku", text("k")), ("parts", Value::List(parts))]);
    let sent = (0..60).fold(kit(vec![Value::Int(0); 200_000]), |inner, _| kit(vec![inner]));
    let outcome = check_within(256_000_000, &schema, &sent).unwrap();
    let Outcome::Rejected { errors, total } = outcome else { panic!() };

    assert_eq!((errors.len(), total), (100, 200_000));
    for (at, error) in errors.iter().enumerate() {
        let path = format!("{}parts[{at}]", "parts[0].".repeat(60));
        assert_eq!(error.to_string(), format!("{path}: must be a record, not a number"));
    }
}

#[test]
fn a_long_list_of_wrong_codes_fits_in_256_mb() {
    let codes: Vec<Value> = (0..250).map(|code| text(&format!("C{code:04}"))).collect();
    let shape = list_shape(Shape::OneOf(codes.clone()), 0);
    let schema = Schema::compile(&shape, &BTreeMap::new()).unwrap();
    let sent = Value::List(vec![text("zz"); 100_000]);
    let outcome = check_within(256_000_000, &schema, &sent).unwrap();
    let Outcome::Rejected { errors, total } = outcome else { panic!() };

    assert_eq!((errors.len(), total), (100, 100_000));
    for (at, error) in errors.into_iter().enumerate() {
        let problem = Problem::NotListed { allowed: codes.clone() };
        assert_eq!(error, RecordError { path: vec![Step::Index(at)], problem });
    }
}

/// Finds the memory that a check needs, to within a tenth.
fn memory_needed(shape: Shape, part: &Value) -> u64 {
    // `id` is missing, so the record is rejected even if its part passes.
    let whole = record_shape(vec![required("id", Shape::Null), required("part", shape)]);
    let schema = Schema::compile(&whole, &BTreeMap::new()).unwrap();
    let sent = record([("part", part.clone())]);
    least_memory(|| schema.check(&sent))
}

fn least_memory<T>(check: impl Fn() -> Result<T, stet::CallError>) -> u64 {
    let mut bytes = 500_000;
    while let Err(error) = stet::Limits::new().memory(bytes).run(&check) {
        assert_eq!(error.kind, stet::ErrorKind::TooLarge);
        bytes += bytes / 10;
    }

    bytes
}

#[test]
fn very_many_errors_of_any_sort_need_little_more_memory_than_one() {
    const COUNT: usize = 20_000;
    let in_list = |strict, lenient, item| {
        (list_shape(strict, 0), list_shape(lenient, 0), Value::List(vec![item; COUNT]))
    };

    let strict = || {
        let fields = ["a", "b"].map(|name| required(name, integer_shape(0, 9))).into();
        comparing(fields, "a", Relation::Less, "b")
    };

    let needy = || {
        let fields = ["a", "b"].map(|name| optional(name, integer_shape(0, 9))).into();
        needing(fields, "a", "b")
    };

    let lenient = || {
        let empty = RecordShape::with_defaults(vec![]);
        Shape::Record(RecordShape { unknown_fields: UnknownFields::Keep, ..empty })
    };

    let zero = || Value::Int(0);
    let wide = Value::Record((0..COUNT).map(|at| (at.to_string(), Value::Null)).collect());
    let cases = [
        ("kind", in_list(Shape::Null, Shape::Anything, zero())),
        ("range", in_list(integer_shape(1, 9), Shape::Anything, zero())),
        ("length", in_list(text_shape(1, 9), Shape::Anything, text(""))),
        ("unlisted", in_list(Shape::OneOf(vec![text("a")]), Shape::Anything, text("z"))),
        ("missing", in_list(strict(), lenient(), record([]))),
        ("comparison", in_list(strict(), lenient(), record([("a", zero()), ("b", zero())]))),
        ("need", in_list(needy(), lenient(), record([("a", zero())]))),
        ("unknown fields of one record", (strict(), lenient(), wide)),
    ];

    let mut costly = vec![];
    for (sort, (strict, lenient, sent)) in cases {
        let [many, one] = [strict, lenient].map(|shape| memory_needed(shape, &sent));
        if many > one + one / 4 {
            costly.push(format!("{sort}: {many} bytes, against {one}"));
        }
    }

    assert!(costly.is_empty(), "{costly:#?}");
}

#[test]
fn very_many_deep_repairs_of_any_sort_need_little_more_memory_than_one() {
    const COUNT: usize = 20_000;
    let cases = [
        (Shape::OneOf(vec![text("a")]), text("a"), text("A")),
        (integer_shape(0, 9), Value::Int(1), text("1")),
        (Shape::Bool, Value::Bool(true), text("true")),
        (Shape::Bool, Value::Bool(true), text("")),
    ];

    for (shape, right, slip) in cases {
        // The field's shape is shared, so the check may want to remember what it finds there.
        let leaf = record_shape(vec![defaulted("n", named("Shared"), right.clone())]);
        let node = Shape::Either(vec![leaf, list_shape(named("Node"), 0), named("Shared")]);
        let definitions = BTreeMap::from([("Node".into(), node), ("Shared".into(), shape)]);
        let schema = Schema::compile(&named("Node"), &definitions).unwrap();
        let [many, one] = [COUNT, 1].map(|slips| {
            let leaf = |at| record([("n", if at < slips { &slip } else { &right }.clone())]);
            let leaves = Value::List((0..COUNT).map(leaf).collect());
            let sent = (0..100).fold(leaves, |inner, _| Value::List(vec![inner]));
            let check = || schema.check_with_repairs(&sent, &ALL_REPAIRS);
            let RepairOutcome::Cleaned { total, .. } = check().unwrap() else { panic!() };
            assert_eq!(total, slips as i64);
            least_memory(check)
        });

        assert!(many <= one + one / 4, "{slip:?}: {many} bytes, against {one}");
    }
}
