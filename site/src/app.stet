import ./art/creatures { Lineup }
import ./art/farm { Farm }
import ./art/people { Figure }
import ./rules/animals { Animal }
import ./rules/readers { Reader }

view Page() {
  <main class="light flow">
    <Farm/>
    <div class="row">
      for reader in Reader.all { <Figure reader={reader} is_alarmed={false} width="120"/> }
    </div>
    <Lineup row={Animal.all}/>
  </main>
}
