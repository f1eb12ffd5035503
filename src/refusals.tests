// What a client or a log is told of an error.
fn told(e: error.Error) -> List<Text> {
  [
    "{e.status}",
    e.public_message(),
    copy error.field_of(e),
    "{e.code}",
    "{e.cause is :invalid}",
    "{e.detail()}",
    "{e.log_tag()}",
  ]
}

test "a bad field is refused just as check_field refuses one" (field: Text) {
  _ = error.check_field<Int>(field, none, "is wrong") catch expected {
    expect told(bad_field(field, "is wrong")) == told(expected)
    return
  }
}
