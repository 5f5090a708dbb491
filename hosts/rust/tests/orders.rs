use importer::{bad_order, good_order, order_schema, report, shorthand::*};
use std::{collections::BTreeMap, thread};
use stet_recordcheck::{stet, Flaw, Outcome, Problem, RecordError, Schema, Step, Value};

#[test]
fn a_good_order_is_cleaned_and_then_passes_unchanged() {
    let item = record([
        ("sku", text("kettle")),
        ("quantity", Value::Int(1)),
        ("parts", Value::List(vec![])),
    ]);
    let cleaned = record([
        ("ordered_on", text("2027-01-06")),
        ("deliver_by", text("2027-01-20")),
        ("items", Value::List(vec![item])),
        ("payment", record([("method", text("invoice")), ("days", Value::Int(30))])),
    ]);

    let schema = order_schema().unwrap();
    assert_eq!(schema.check(&good_order()).unwrap(), Outcome::Cleaned(cleaned.clone()));
    assert_eq!(schema.check(&cleaned).unwrap(), Outcome::Cleaned(cleaned));
}

#[test]
fn errors_arrive_as_data_and_print_as_sentences() {
    let Outcome::Rejected { errors, .. } = order_schema().unwrap().check(&bad_order()).unwrap()
    else {
        panic!("a bad order passed");
    };

    let lines: Vec<String> = errors.iter().map(RecordError::to_string).collect();
    assert_eq!(
        lines,
        [
            "deliver_by: must be at least ordered_on",
            "currency: is required with discount",
            "items[0].parts[0].quantity: must be at least 1",
            "payment.token: is required",
            "payment.holder: is required",
        ]
    );

    let path = vec![Step::Field("payment".into()), Step::Field("token".into())];
    assert_eq!(errors[3], RecordError { path, problem: Problem::Missing });
}

#[test]
fn a_discount_needs_its_currency() {
    let schema = order_schema().unwrap();
    let Value::Record(mut order) = good_order() else { unreachable!() };
    order.insert("discount".into(), Value::Int(5));

    let path = vec![Step::Field("currency".into())];
    let problem = Problem::RequiredWith { other: "discount".into() };
    assert_eq!(
        schema.check(&Value::Record(order.clone())).unwrap(),
        Outcome::Rejected { errors: vec![RecordError { path, problem }], total: 1 }
    );

    order.insert("currency".into(), text("EUR"));
    assert!(matches!(schema.check(&Value::Record(order)), Ok(Outcome::Cleaned(_))));
}

#[test]
fn an_unknown_payment_method_is_told_every_method() {
    let Value::Record(mut order) = good_order() else { unreachable!() };
    order.insert("payment".into(), record([("method", text("paypal"))]));

    let path = vec![Step::Field("payment".into()), Step::Field("method".into())];
    let problem = Problem::NotListed { allowed: vec![text("invoice"), text("card")] };
    assert_eq!(
        order_schema().unwrap().check(&Value::Record(order)).unwrap(),
        Outcome::Rejected { errors: vec![RecordError { path, problem }], total: 1 }
    );
}

#[test]
fn a_limit_below_1_is_refused_and_leaves_the_schema_usable() {
    let schema = order_schema().unwrap();
    for order in [good_order(), bad_order()] {
        for limit in [0, -1] {
            let error = schema.check_with_limit(&order, limit).unwrap_err();
            assert_eq!(error.kind, stet::ErrorKind::InvalidArgument);
        }

        assert_eq!(
            schema.check_with_limit(&order, i64::MAX).unwrap(),
            schema.check(&order).unwrap()
        );
    }
}

#[test]
fn the_demo_says_how_many_errors_were_left_out_if_any_were() {
    let schema = order_schema().unwrap();
    let lines = |limit| report(&schema.check_with_limit(&bad_order(), limit).unwrap());
    assert_eq!(
        lines(1),
        ["Sent back to the partner:", "  deliver_by: must be at least ordered_on", "  and 4 more"]
    );
    assert_eq!(lines(4).last().unwrap(), "  and 1 more");
    assert_eq!(lines(5).last().unwrap(), "  payment.holder: is required");
}

#[test]
fn a_bad_default_is_refused() {
    let shape = record_shape(vec![defaulted("quantity", integer_shape(1, 999), Value::Int(0))]);
    let Err(stet::Error::Failed(error)) = Schema::compile(&shape, &BTreeMap::new()) else {
        panic!("a bad default was accepted");
    };

    assert!(matches!(error.flaw, Flaw::BadDefault(_)));
    assert_eq!(
        error.to_string(),
        "root.quantity has a default that breaks its own limits: must be at least 1"
    );
}

#[test]
fn threads_share_one_schema() {
    let schema = order_schema().unwrap();
    let cases = [good_order(), bad_order()].map(|order| (schema.check(&order).unwrap(), order));
    thread::scope(|scope| {
        for _ in 0..4 {
            scope.spawn(|| {
                for (expected, order) in cases.iter().cycle().take(500) {
                    assert_eq!(&schema.check(order).unwrap(), expected);
                }
            });
        }
    });
}
