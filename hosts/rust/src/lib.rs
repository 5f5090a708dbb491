//! The part of an import service that checks partners' orders.
pub mod shorthand;

use shorthand::*;
use std::{collections::BTreeMap, fmt::Display};
use stet_recordcheck::{
    stet, Comparison, Need, Outcome, RecordShape, Relation, RepairOutcome, Schema, SchemaError,
    Shape, UnknownFields, Value,
};

/// Compiles the schema for an order. Do this once, and share it between threads.
pub fn order_schema() -> Result<Schema, stet::Error<SchemaError>> {
    // An item may be a kit that's made of other items.
    let item = record_shape(vec![
        required("sku", text_shape(1, 20)),
        defaulted("quantity", integer_shape(1, 999), Value::Int(1)),
        defaulted("parts", list_shape(named("Item"), 0), Value::List(vec![])),
    ]);

    let payment = Shape::Either(vec![
        record_shape(vec![
            tag("method", "invoice"),
            defaulted("days", integer_shape(0, 90), Value::Int(30)),
        ]),
        record_shape(vec![
            tag("method", "card"),
            required("token", text_shape(8, 64)),
            required("holder", text_shape(1, 80)),
        ]),
    ]);

    let order = Shape::Record(RecordShape {
        fields: vec![
            required("ordered_on", text_shape(10, 10)),
            required("deliver_by", text_shape(10, 10)),
            required("items", list_shape(named("Item"), 1)),
            required("payment", payment),
            optional("discount", integer_shape(0, 1_000_000)),
            optional("currency", Shape::OneOf(vec![text("EUR"), text("USD")])),
        ],
        unknown_fields: UnknownFields::Drop,
        comparisons: vec![Comparison {
            left: "deliver_by".into(),
            relation: Relation::AtLeast,
            right: "ordered_on".into(),
        }],
        needs: vec![Need { field: "discount".into(), needs: "currency".into() }],
    });

    Schema::compile(&order, &BTreeMap::from([("Item".into(), item)]))
}

/// An order that only needs cleaning up.
pub fn good_order() -> Value {
    record([
        ("ordered_on", text("2027-01-06")),
        ("deliver_by", text("2027-01-20")),
        ("items", Value::List(vec![record([("sku", text("kettle"))])])),
        ("payment", record([("method", text("invoice"))])),
        ("partner_note", text("this field is dropped")),
    ])
}

/// An order that's wrong in several small ways.
pub fn bad_order() -> Value {
    let lid = record([("sku", text("lid")), ("quantity", Value::Int(0))]);
    record([
        ("ordered_on", text("2027-01-06")),
        ("deliver_by", text("2026-01-20")),
        (
            "items",
            Value::List(vec![record([("sku", text("kettle")), ("parts", Value::List(vec![lid]))])]),
        ),
        ("payment", record([("method", text("card"))])),
        ("discount", Value::Int(5)),
    ])
}

/// An order from a spreadsheet, whose slips can all be repaired.
pub fn exported_order() -> Value {
    let kettle = record([("sku", text("kettle")), ("quantity", text("3"))]);
    record([
        ("ordered_on", text("2027-01-06")),
        ("deliver_by", text("2027-01-20")),
        ("items", Value::List(vec![kettle])),
        ("payment", record([("method", text(" Invoice")), ("days", text(""))])),
    ])
}

/// Says what becomes of an order, and how many of its errors were left out, if any were.
pub fn report(outcome: &Outcome) -> Vec<String> {
    match outcome {
        Outcome::Cleaned(order) => ready(order),
        Outcome::Rejected { errors, total } => listing(SENT_BACK, errors, *total),
    }
}

/// Like `report`, but also says what was repaired, if anything was.
pub fn repair_report(outcome: &RepairOutcome) -> Vec<String> {
    match outcome {
        RepairOutcome::Cleaned { record, total: 0, .. } => ready(record),
        RepairOutcome::Cleaned { record, repairs, total } => {
            [ready(record), listing("Repaired:", repairs, *total)].concat()
        }
        RepairOutcome::Rejected { errors, total } => listing(SENT_BACK, errors, *total),
    }
}

const SENT_BACK: &str = "Sent back to the partner:";

fn ready(order: &Value) -> Vec<String> {
    vec!["Ready to store:".into(), format!("  {order:?}")]
}

fn listing(heading: &str, listed: &[impl Display], total: i64) -> Vec<String> {
    let mut lines = vec![heading.into()];
    lines.extend(listed.iter().map(|each| format!("  {each}")));
    let left_out = total - listed.len() as i64;
    if left_out > 0 {
        lines.push(format!("  and {left_out} more"));
    }

    lines
}

/// Runs the README's examples as tests.
#[cfg(doctest)]
#[doc = include_str!("../../../README.md")]
struct Readme;
