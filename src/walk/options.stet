// A path often gets to its use by way of argparse, as in `default=os.getenv("SHEET")`. That's only
// followed along with paths.
part of walk

// Returns the attribute that holds an option's value.
fn destination_of(arguments: Arguments) -> Text? {
  if arguments.keywords.get("dest") is some(given) { return only_text(given) }
  spelled = arguments.positional.filter_map(value => only_text(value))
  longest = try (spelled.first_where(name => name.starts_with("--")) else spelled.first())
  longest.trim_prefix("-").trim_prefix("-").replace("-", "_")
}

// The command line may give the option some other value.
fn Walker.add_option(edit self, arguments: Arguments) {
  var default = arguments.keywords.get("default") else return
  name = destination_of(arguments) else return
  if not @involves_settings(default) { return }
  if arguments.keywords.get("type") is some(convert) {
    default =
      made_from(@call(convert, Arguments { positional: [copy default] }), @sources_of(default))
  }

  id = @options else @add_object(Object { kind: :scope })
  @options = id
  @store(id, name, @or_unknown(@within(default, @maybe())))
}
