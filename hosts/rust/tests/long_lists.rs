//! A long list of allowed values is paid for once, and not again by each default that's filled in.
//! `--nocapture` shows the times.
use importer::shorthand::*;
use std::{
    collections::BTreeMap,
    time::{Duration, Instant},
};
use stet_recordcheck::{Outcome, Schema, Shape, Value};

fn time(work: impl Fn()) -> Duration {
    let start = Instant::now();
    work();
    start.elapsed()
}

/// Paying again makes these take at least ten times as long. The bound leaves room for a busy
/// machine.
fn expect_about_as_long(label: &str, plain: impl Fn(), costly: impl Fn()) {
    let is_close = (0..3).any(|_| {
        let (plain, costly) = (time(&plain), time(&costly));
        println!("{label}: {costly:?}, against {plain:?}");
        costly < plain * 3
    });

    assert!(is_close, "{label}: the list is paid for again");
}

fn compile(root: &Shape) -> Schema {
    Schema::compile(root, &BTreeMap::new()).unwrap()
}

#[test]
fn a_default_of_all_8000_postcodes_takes_as_long_as_plain_text() {
    let postcodes: Vec<Value> = (10_000..18_000).map(|code| text(&code.to_string())).collect();
    let all = Value::List(postcodes.clone());
    let [plain, listed] = [text_shape(5, 5), Shape::OneOf(postcodes)].map(|postcode| {
        let item = record_shape(vec![defaulted("ship_to", list_shape(postcode, 0), all.clone())]);
        compile(&list_shape(item, 0))
    });

    let sent = Value::List(vec![record([]); 300]);
    let cleaned = Outcome::Cleaned(Value::List(vec![record([("ship_to", all)]); 300]));
    let check = |schema: &Schema| assert!(schema.check(&sent).unwrap() == cleaned);
    expect_about_as_long("postcodes", || check(&plain), || check(&listed));
}
