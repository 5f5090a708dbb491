//! A record with very many errors mustn't exhaust the service's memory.
use importer::shorthand::*;
use std::collections::BTreeMap;
use stet_recordcheck::{stet, Outcome, Problem, RecordError, Schema, Shape, Step, Value};

fn check_within(bytes: u64, schema: &Schema, sent: &Value) -> Result<Outcome, stet::CallError> {
    stet::Limits::new().memory(bytes).run(|| schema.check(sent))
}

#[test]
fn a_deep_order_with_very_many_errors_fits_in_256_mb() {
    let named = Shape::Named("Item".into());
    let item = record_shape(vec![
        required("sku", text_shape(1, 20)),
        defaulted("parts", list_shape(named.clone(), 0), Value::List(vec![])),
    ]);

    let schema = Schema::compile(&named, &BTreeMap::from([("Item".into(), item)])).unwrap();
    let kit = |parts| record([("sku", text("k")), ("parts", Value::List(parts))]);
    let sent = (0..60).fold(kit(vec![Value::Int(0); 200_000]), |inner, _| kit(vec![inner]));
    let outcome = check_within(256_000_000, &schema, &sent).unwrap();
    let Outcome::Rejected(errors) = outcome else { panic!() };

    assert_eq!(errors.len(), 100);
    for (at, error) in errors.iter().enumerate() {
        let path = format!("{}parts[{at}]", "parts[0].".repeat(60));
        assert_eq!(error.to_string(), format!("{path}: must be a record, not a number"));
    }
}

#[test]
fn so_does_a_long_list_of_wrong_codes() {
    let codes: Vec<Value> = (0..250).map(|code| text(&format!("C{code:04}"))).collect();
    let shape = list_shape(Shape::OneOf(codes.clone()), 0);
    let schema = Schema::compile(&shape, &BTreeMap::new()).unwrap();
    let sent = Value::List(vec![text("zz"); 100_000]);
    let outcome = check_within(256_000_000, &schema, &sent).unwrap();
    let Outcome::Rejected(errors) = outcome else { panic!() };

    assert_eq!(errors.len(), 100);
    for (at, error) in errors.into_iter().enumerate() {
        let problem = Problem::NotListed { allowed: codes.clone() };
        assert_eq!(error, RecordError { path: vec![Step::Index(at)], problem });
    }
}
