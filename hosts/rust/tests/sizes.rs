//! Large and deep records, through the built library. `--nocapture` shows the times.
use importer::{good_order, order_schema, shorthand::*};
use std::{collections::BTreeMap, time::Instant};
use stet_recordcheck::{
    stet, Need, Outcome, Problem, RecordShape, RepairOutcome, Schema, Shape, Step, Value,
    ALL_REPAIRS,
};

fn order_of(items: Vec<Value>) -> Value {
    let Value::Record(mut order) = good_order() else { unreachable!() };
    order.insert("items".into(), Value::List(items));
    Value::Record(order)
}

/// Checks a record, and asks for all of its errors.
fn timed_check(label: &str, schema: &Schema, record: &Value) -> Outcome {
    let start = Instant::now();
    let outcome = schema.check_with_limit(record, i64::MAX).unwrap();
    println!("{label}: {:?}", start.elapsed());
    outcome
}

#[test]
fn an_order_may_have_very_many_items_or_errors() {
    const ITEMS: usize = 200_000;
    let schema = order_schema().unwrap();
    let good = order_of(vec![record([("sku", text("cup"))]); ITEMS]);
    let Outcome::Cleaned(cleaned) = timed_check("cleaning", &schema, &good) else { panic!() };
    assert!(timed_check("checking again", &schema, &cleaned) == Outcome::Cleaned(cleaned));

    let bad = order_of(vec![record([("sku", text(""))]); ITEMS]);
    let Outcome::Rejected { errors, .. } = timed_check("rejecting", &schema, &bad) else {
        panic!()
    };
    assert_eq!(errors.len(), ITEMS);
    assert_eq!(
        errors[ITEMS - 1].to_string(),
        "items[199999].sku: must have a length of at least 1"
    );
}

#[test]
fn a_record_may_have_very_many_needs() {
    const NEEDS: usize = 100_000;
    let fields = (0..=NEEDS).map(|at| optional(&format!("f{at}"), Shape::Null)).collect();
    let needs = (1..=NEEDS).map(|at| Need { field: "f0".into(), needs: format!("f{at}") });
    let shape = RecordShape { needs: needs.collect(), ..RecordShape::with_defaults(fields) };
    let schema = Schema::compile(&Shape::Record(shape), &BTreeMap::new()).unwrap();

    let outcome = timed_check("needs", &schema, &record([("f0", Value::Null)]));
    let Outcome::Rejected { errors, total } = outcome else { panic!() };
    assert_eq!((errors.len(), total), (NEEDS, NEEDS as i64));
    assert_eq!(errors[NEEDS - 1].to_string(), "f100000: is required with f0");
}

/// A list of records whose `code` is a selector. The codes count up from "0".
fn coded_schema(alternatives: usize, codes_each: usize) -> Schema {
    let alternative = |at| {
        let codes = (0..codes_each).map(|code| text(&format!("{}", at * codes_each + code)));
        record_shape(vec![required("code", Shape::OneOf(codes.collect()))])
    };

    let item = Shape::Either((0..alternatives).map(alternative).collect());
    Schema::compile(&list_shape(item, 0), &BTreeMap::new()).unwrap()
}

#[test]
fn selectors_cope_with_very_many_records_values_or_alternatives() {
    for (records, alternatives, codes_each) in [(200_000, 3, 1), (1, 2, 100_000), (1, 50_000, 1)] {
        let schema = coded_schema(alternatives, codes_each);
        let sent = Value::List(vec![record([("code", text("unknown"))]); records]);
        let Outcome::Rejected { errors, .. } = timed_check("selecting", &schema, &sent) else {
            panic!()
        };

        let allowed = (0..alternatives * codes_each).map(|code| text(&code.to_string())).collect();
        let expected = Problem::NotListed { allowed };
        assert_eq!(errors.len(), records);
        assert!(errors.iter().all(|error| error.problem == expected));
    }
}

/// Both of a rule's record alternatives lead to the same nested rule.
fn rule_schema() -> Schema {
    let alternative = |name| {
        record_shape(vec![required("of", named("Rule")), defaulted(name, Shape::Null, Value::Null)])
    };

    let rule = Shape::Either(vec![Shape::Bool, alternative("a"), alternative("b")]);
    Schema::compile(&named("Rule"), &BTreeMap::from([("Rule".into(), rule)])).unwrap()
}

/// The crate allows 256 levels unless it's told otherwise, and counts two for each record or list.
const DEEPEST: usize = 127;

fn nested(levels: usize, innermost: Value) -> Value {
    (0..levels).fold(innermost, |inner, _| record([("of", inner)]))
}

#[test]
fn a_record_may_be_as_deep_as_the_crate_allows() {
    let schema = rule_schema();
    let Outcome::Cleaned(cleaned) =
        timed_check("deep", &schema, &nested(DEEPEST, Value::Bool(true)))
    else {
        panic!()
    };
    assert!(schema.check(&cleaned).unwrap() == Outcome::Cleaned(cleaned));

    let Outcome::Rejected { errors, .. } = schema.check(&nested(DEEPEST, Value::Null)).unwrap()
    else {
        panic!()
    };
    assert_eq!(errors.len(), 1);
    assert_eq!(errors[0].path, vec![Step::Field("of".into()); DEEPEST]);
}

#[test]
fn a_repair_may_be_as_deep_as_the_crate_allows() {
    let schema = rule_schema();
    let outcome = schema.check_with_repairs(&nested(DEEPEST, text("TRUE")), &ALL_REPAIRS).unwrap();
    let RepairOutcome::Cleaned { record, repairs, total: 1 } = outcome else { panic!() };
    assert_eq!(repairs[0].path, vec![Step::Field("of".into()); DEEPEST]);
    assert!(schema.check(&nested(DEEPEST, Value::Bool(true))).unwrap() == Outcome::Cleaned(record));
}

#[test]
fn a_record_that_is_too_deep_is_an_error_that_leaves_the_schema_usable() {
    let schema = rule_schema();
    let deep = nested(DEEPEST + 1, Value::Bool(true));
    assert_eq!(schema.check(&deep).unwrap_err().kind, stet::ErrorKind::TooDeep);

    let outcome = stet::Limits::new().depth(300).run(|| schema.check(&deep));
    assert!(matches!(outcome, Ok(Outcome::Cleaned(_))));
}

#[test]
fn defaults_that_make_a_record_too_deep_are_an_error() {
    let node = record_shape(vec![
        required("of", Shape::Either(vec![Shape::Null, named("Node")])),
        defaulted("notes", Shape::Anything, record([("a", Value::Null)])),
    ]);

    let schema = Schema::compile(&named("Node"), &BTreeMap::from([("Node".into(), node)])).unwrap();
    assert!(matches!(schema.check(&nested(DEEPEST - 1, Value::Null)), Ok(Outcome::Cleaned(_))));
    let error = schema.check(&nested(DEEPEST, Value::Null)).unwrap_err();
    assert_eq!(error.kind, stet::ErrorKind::AnswerLost);
}

#[test]
fn a_shape_may_have_63_records_written_inside_each_other() {
    let compile = |levels| {
        let wrap = |inner, _| record_shape(vec![required("of", inner)]);
        Schema::compile(&(0..levels).fold(Shape::Null, wrap), &BTreeMap::new())
    };

    assert!(compile(63).is_ok());
    assert!(
        matches!(compile(64), Err(stet::Error::Call(error)) if error.kind == stet::ErrorKind::TooDeep)
    );
}

#[test]
fn a_memory_limit_stops_a_small_record_with_a_huge_outcome() {
    let schema = order_schema().unwrap();
    let limited = |order| {
        stet::Limits::new().memory(64 << 20).run(|| schema.check_with_limit(order, i64::MAX))
    };

    // Each of these errors has a path of its own, with 122 steps.
    let kit = |parts, _| vec![record([("sku", text("kit")), ("parts", Value::List(parts))])];
    let costly = order_of((0..60).fold(vec![Value::Int(0); 50_000], kit));
    assert_eq!(limited(&costly).unwrap_err().kind, stet::ErrorKind::TooLarge);

    let shallow = order_of(vec![Value::Int(0); 50_000]);
    assert!(
        matches!(limited(&shallow), Ok(Outcome::Rejected { errors, .. }) if errors.len() == 50_000)
    );
}
