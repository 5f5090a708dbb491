use importer::shorthand::*;
use importer::{bad_order, exported_order, good_order, order_schema, repair_report, report};
use std::{collections::BTreeMap, thread};
use stet_recordcheck::{
    stet, Outcome, RangeInt, Repair, RepairOutcome, RepairSort, Schema, Shape, Step, Value,
    ALL_REPAIRS,
};

#[test]
fn repairs_arrive_as_data_and_the_order_then_passes_without_them() {
    let schema = order_schema().unwrap();
    let outcome = schema.check_with_repairs(&exported_order(), &ALL_REPAIRS).unwrap();
    let RepairOutcome::Cleaned { record, repairs, total: 3 } = outcome else { panic!() };

    let path = vec![Step::Field("payment".into()), Step::Field("days".into())];
    assert_eq!(repairs[1], Repair { path, sort: RepairSort::Blank });
    assert_eq!(schema.check(&record).unwrap(), Outcome::Cleaned(record));
}

#[test]
fn the_demo_prints_the_repairs_and_says_how_many_were_left_out() {
    let schema = order_schema().unwrap();
    let lines = |order, limit| {
        repair_report(&schema.check_with_repairs_and_limit(&order, &ALL_REPAIRS, limit).unwrap())
    };

    assert_eq!(
        lines(exported_order(), 3)[2..],
        [
            "Repaired:",
            "  items[0].quantity: was read as a number",
            "  payment.days: was taken as left out",
            "  payment.method: was read as a listed value",
        ]
    );
    assert_eq!(lines(exported_order(), 1)[4..], ["  and 2 more"]);
    for order in [good_order(), bad_order()] {
        assert_eq!(report(&schema.check(&order).unwrap()), lines(order, 100));
    }
}

#[test]
fn a_limit_below_1_is_refused() {
    let outcome = order_schema().unwrap().check_with_repairs_and_limit(&good_order(), &[], 0);
    assert_eq!(outcome.unwrap_err().kind, stet::ErrorKind::InvalidArgument);
}

#[test]
fn very_many_repairs_are_all_made_and_counted() {
    const COUNT: usize = 200_000;
    let shape = list_shape(Shape::Integer(RangeInt { min: None, max: None }), 0);
    let schema = Schema::compile(&shape, &BTreeMap::new()).unwrap();
    let sent = Value::List(vec![text("1"); COUNT]);
    let outcomes = [
        (schema.check_with_repairs(&sent, &ALL_REPAIRS), 100),
        (schema.check_with_repairs_and_limit(&sent, &ALL_REPAIRS, 2), 2),
    ];

    for (outcome, listed) in outcomes {
        let RepairOutcome::Cleaned { record, repairs, total } = outcome.unwrap() else { panic!() };
        assert!(record == Value::List(vec![Value::Int(1); COUNT]));
        assert_eq!((repairs.len(), total), (listed, COUNT as i64));
        for (at, repair) in repairs.iter().enumerate() {
            assert_eq!(repair.to_string(), format!("[{at}]: was read as a number"));
        }
    }
}

#[test]
fn threads_that_share_a_schema_each_get_just_their_own_repairs() {
    let (schema, order) = (&order_schema().unwrap(), &exported_order());
    thread::scope(|scope| {
        for count in 0..=ALL_REPAIRS.len() {
            let allowed = &ALL_REPAIRS[..count];
            let expected = schema.check_with_repairs(order, allowed).unwrap();
            scope.spawn(move || {
                for _ in 0..500 {
                    assert_eq!(schema.check_with_repairs(order, allowed).unwrap(), expected);
                }
            });
        }
    });
}
