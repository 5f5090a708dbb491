//! A long list of allowed values is paid for once, and not again by each default that's filled in,
//! by each alternative's comparison, or by each field that names it. `--nocapture` shows the times.
mod timing;

use importer::shorthand::*;
use std::collections::BTreeMap;
use stet_recordcheck::{stet, Field, Outcome, Relation, Schema, Shape, Value, ALL_REPAIRS};
use timing::takes_under;

/// Paying again makes these take at least ten times as long. The bound leaves room for a busy
/// machine.
fn expect_about_as_long(label: &str, plain: impl Fn(), costly: impl Fn()) {
    let is_close = takes_under(label, 3, 10, plain, costly);
    assert!(is_close, "{label}: the list is paid for again");
}

fn compile(root: &Shape) -> Schema {
    Schema::compile(root, &BTreeMap::new()).unwrap()
}

#[test]
fn a_default_of_all_8000_postcodes_takes_as_long_as_plain_text() {
    let postcodes: Vec<Value> = (10_000..18_000).map(|code| text(&code.to_string())).collect();
    let all = Value::List(postcodes.clone());
    let [plain, listed] = [text_shape(5, 5), Shape::OneOf(postcodes)].map(|postcode| {
        let item = record_shape(vec![defaulted("ship_to", list_shape(postcode, 0), all.clone())]);
        compile(&list_shape(item, 0))
    });

    let sent = Value::List(vec![record([]); 300]);
    let cleaned = Outcome::Cleaned(Value::List(vec![record([("ship_to", all)]); 300]));
    let check = |schema: &Schema| assert!(schema.check(&sent).unwrap() == cleaned);
    expect_about_as_long("postcodes", || check(&plain), || check(&listed));
}

/// Values of each sort that a schema may list.
fn long_lists(size: i64) -> [(&'static str, Vec<Value>); 5] {
    let list_of = |value: fn(i64) -> Value| (0..size).map(value).collect();
    [
        ("texts", list_of(|at| text(&format!("C{at:05}")))),
        ("integers", list_of(Value::Int)),
        ("fractions", list_of(|at| Value::Float(at as f64 + 0.5))),
        ("lists", list_of(|at| Value::List(vec![Value::Int(0), Value::Int(at)]))),
        ("records", list_of(|at| record([("a", text("same")), ("b", Value::Int(at))]))),
    ]
}

/// The ways to write a shape that allows just these values.
fn listings(values: &[Value]) -> [(&'static str, Shape); 2] {
    let each = values.iter().map(|value| Shape::OneOf(vec![value.clone()]));
    [("in one list", Shape::OneOf(values.into())), ("as a choice", Shape::Either(each.collect()))]
}

#[test]
fn filling_in_any_default_costs_the_same_however_much_its_field_allows() {
    let with_more = |field| record_shape(vec![field, defaulted("more", Shape::Null, Value::Null)]);
    let defaults: [(&str, &dyn Fn(Shape, Value) -> (Shape, Value)); 4] = [
        ("alone", &|code, value| (code, value)),
        ("in a list", &|code, value| (list_shape(code, 0), Value::List(vec![value; 2]))),
        ("in a default", &|code, value| (with_more(defaulted("code", code, value)), record([]))),
        ("in a part that needs cleaning", &|code, value| {
            let parts = list_shape(with_more(required("code", code)), 0);
            (parts, Value::List(vec![record([("code", value)])]))
        }),
    ];

    for (sort, values) in long_lists(2_000) {
        let last = values.last().unwrap();
        for (how, listing) in listings(&values) {
            for (place, default) in defaults {
                let [short, long] =
                    [Shape::OneOf(vec![last.clone()]), listing.clone()].map(|code| {
                        let (shape, value) = default(code, last.clone());
                        compile(&record_shape(vec![defaulted("field", shape, value)]))
                    });

                // Each of these is a call of its own, so it's no use to remember within a call.
                let fill = |schema: &Schema| {
                    for _ in 0..200 {
                        schema.check_with_repairs(&record([]), &ALL_REPAIRS).unwrap();
                    }
                };

                assert!(long.check(&record([])).unwrap() == short.check(&record([])).unwrap());
                expect_about_as_long(
                    &format!("{sort} {how}, {place}"),
                    || fill(&short),
                    || fill(&long),
                );
            }
        }
    }
}

/// A list of trips of 100 types, whose `from` and `to` are both a `Stop`. The first schema has no
/// comparison, and in the second `from` must be less than `to`.
fn trip_schemas(stop: &Shape) -> [Schema; 2] {
    [false, true].map(|is_compared| {
        let trip = |at| {
            let [from, to] = ["from", "to"].map(|name| required(name, named("Stop")));
            let fields = vec![from, to, tag("type", &format!("t{at}"))];
            if is_compared {
                comparing(fields, "from", Relation::Less, "to")
            } else {
                record_shape(fields)
            }
        };

        let root = list_shape(Shape::Either((0..100).map(trip).collect()), 0);
        Schema::compile(&root, &BTreeMap::from([("Stop".into(), stop.clone())])).unwrap()
    })
}

fn trips(count: usize, from: Value, to: Value) -> Value {
    Value::List(vec![record([("from", from), ("to", to), ("type", text("t1"))]); count])
}

#[test]
fn a_comparison_adds_little_to_rejecting_stops_that_are_sent_as_text() {
    let [plain, compared] = trip_schemas(&Shape::OneOf((0..40_000).map(Value::Int).collect()));
    let sent = trips(20_000, text("20"), text("100"));
    let check = |schema: &Schema| {
        let Outcome::Rejected { errors, total } = schema.check(&sent).unwrap() else { panic!() };
        assert_eq!(total, 40_000);
        assert_eq!(errors[0].to_string(), "[0].from: must be a number, not text");
        assert_eq!(errors[1].to_string(), "[0].to: must be a number, not text");
    };

    expect_about_as_long("stops", || check(&plain), || check(&compared));
}

#[test]
fn a_comparison_adds_little_whatever_its_fields_allow_and_whatever_is_sent() {
    let [(_, texts), (_, integers), ..] = long_lists(10_000);
    let ranges = Shape::Either((0..10_000).map(|at| integer_shape(at, at)).collect());
    let nulls_first = Shape::OneOf([vec![Value::Null; 10_000], integers.clone()].concat());
    let mut stops = vec![("ranges", ranges), ("nulls first", nulls_first)];
    stops.extend(listings(&integers).into_iter().chain(listings(&texts)));

    // Each of these is out of order, since only that makes a comparison ask about kinds.
    let pairs = [
        (text("20"), text("100")),
        (text(""), text("")),
        (text("c00002"), text("C00001")),
        (Value::Int(2), Value::Int(1)),
        (Value::Float(2.5), Value::Int(-1)),
    ];

    for (how, stop) in stops {
        let [plain, compared] = trip_schemas(&stop);
        for (from, to) in &pairs {
            let sent = trips(10, from.clone(), to.clone());
            for allowed in [&[][..], &ALL_REPAIRS] {
                let check = |schema: &Schema| {
                    schema.check_with_repairs_and_limit(&sent, allowed, 1).unwrap();
                };

                let label = format!("{how}, {from:?}, {allowed:?}");
                expect_about_as_long(&label, || check(&plain), || check(&compared));
            }
        }
    }
}

#[test]
fn alternatives_that_share_70_000_codes_compile_quickly_in_any_order() {
    let [(_, codes), ..] = long_lists(70_000);
    let definitions = BTreeMap::from([("Code".into(), Shape::OneOf(codes))]);
    let compile = |without_codes| {
        let alternative = |at| {
            let count = if Some(at) == without_codes { 0 } else { 8 };
            let codes = (0..count).map(|code| optional(&format!("code{code}"), named("Code")));
            record_shape(codes.chain([tag("type", &format!("t{at}"))]).collect())
        };

        let root = Shape::Either((0..300).map(alternative).collect());
        let limits = stet::Limits::new().memory(100_000_000);
        let schema = limits.run(|| Schema::compile(&root, &definitions)).unwrap();
        let sent = record([("code0", text("C00042")), ("type", text("t7"))]);
        assert_eq!(schema.check(&sent).unwrap(), Outcome::Cleaned(sent));
    };

    for without_codes in [None, Some(150), Some(299)] {
        expect_about_as_long("codes", || compile(Some(0)), || compile(without_codes));
    }
}

/// The ways that many fields may use the lists `Code` and `Other`, which have no value in common.
/// Each makes one field, given its name and a value that `Code` lists.
const USES: [(&str, fn(&str, Value) -> Field); 7] = [
    ("alone", |name, _| required(name, named("Code"))),
    ("or null", |name, _| required(name, Shape::Either(vec![Shape::Null, named("Code")]))),
    ("with a default", |name, code| {
        defaulted(name, Shape::Either(vec![named("Other"), named("Code")]), code)
    }),
    ("in alternatives", |name, _| alternatives(name, [named("Code"), named("Code")])),
    ("as a selector", |name, _| {
        alternatives(name, [named("Code"), Shape::OneOf(vec![text(name)])])
    }),
    ("as nearly one", |name, code| alternatives(name, [named("Code"), Shape::OneOf(vec![code])])),
    ("beside another list", |name, _| {
        alternatives(name, [named("Other"), Shape::OneOf(vec![text(name)]), named("Code")])
    }),
];

/// A field that takes any of these shapes, each in a record alternative of its own.
fn alternatives<const N: usize>(name: &str, shapes: [Shape; N]) -> Field {
    let records = shapes.map(|shape| record_shape(vec![required(name, shape)]));
    required(name, Shape::Either(records.into()))
}

/// Compiling many uses of long lists should cost the uses plus the lists, and not their product.
fn expect_lists_paid_once(label: &str, lists: [&[Value]; 2], uses: impl Fn(&str, Value) -> Shape) {
    let compile = |count: usize, size: usize| {
        let [code, other] = lists.map(|values| &values[..size]);
        let mut definitions = BTreeMap::from([
            ("Code".into(), Shape::OneOf(code.into())),
            ("Other".into(), Shape::OneOf(other.into())),
        ]);

        for at in 0..count {
            let listed = code[size - 1 - at % size].clone();
            definitions.insert(format!("Use{at}"), uses(&format!("f{at}"), listed));
        }

        Schema::compile(&Shape::Null, &definitions).unwrap();
    };

    let (count, size) = (400, lists[0].len());
    let apart = || {
        compile(count, 1);
        compile(1, size);
    };

    expect_about_as_long(label, apart, || compile(count, size));
}

#[test]
fn compiling_does_not_pay_for_a_list_again_for_each_field_that_names_it() {
    for (sort, values) in long_lists(10_000) {
        let (code, other) = values.split_at(5_000);
        for (how, field) in USES {
            let uses = |name: &str, code| record_shape(vec![field(name, code)]);
            expect_lists_paid_once(&format!("{sort} {how}"), [code, other], uses);
        }
    }
}

#[test]
fn compiling_does_not_pay_for_a_list_again_for_comparisons_or_texts_that_differ_in_case() {
    let lists = ["C", "c"].map(|letter| -> Vec<Value> {
        (0..5_000).map(|at| text(&format!("{letter}{at}"))).collect()
    });

    expect_lists_paid_once("cases", [&lists[0], &lists[1]], |name, code| {
        record_shape(vec![alternatives(
            name,
            [named("Code"), named("Other"), Shape::OneOf(vec![code])],
        )])
    });

    expect_lists_paid_once("compared", [&lists[0], &lists[1]], |name, _| {
        let fields = vec![required(name, named("Code")), required("to", named("Code"))];
        comparing(fields, name, Relation::Less, "to")
    });
}

#[test]
fn a_long_list_does_not_read_all_of_a_huge_value_at_each_level() {
    let [.., (_, lists), _] = long_lists(100);
    let [short, long] = [&lists[..1], &lists].map(|listed| {
        let shapes = [Shape::OneOf(listed.into()), Shape::Null, list_shape(named("Node"), 0)];
        let definitions = BTreeMap::from([("Node".into(), Shape::Either(shapes.into()))]);
        Schema::compile(&named("Node"), &definitions).unwrap()
    });

    let wide = Value::List(vec![Value::Null; 20_000]);
    let sent = (0..120).fold(wide, |inner, _| Value::List(vec![inner]));
    let check = |schema: &Schema| assert!(matches!(schema.check(&sent), Ok(Outcome::Cleaned(_))));
    expect_about_as_long("huge value", || check(&short), || check(&long));
}
